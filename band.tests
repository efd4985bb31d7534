import ./src/route { InsidePoint, Route }
import ./tests/helpers/sketch {
  Cell, apart, file_of, formation, in_front_of, is_near, on_grid, player, point, points, seat,
  steady, waiting,
}
import ./tests/helpers/shows { one_move, trumpets }
import ./src/tempo { CountsPerMinute }
import ./src/trouble { Trouble }
import ./src/waits { Wait }

test "a show needs as many performers as spots" {
  opening = formation(0, [(0.0, 0.0), (2.0, 0.0)])
  expect Show.new([player(:flute)], [opening], steady) fails :wrong_band_size(1, 2)
}

test "playback moves smoothly between counts, at the tempo of the moment" {
  formations = [formation(0, [(0.0, 0.0)]), formation(8, [(8.0, 0.0)])]
  tempos = steady[..] + [TempoChange { count: 4, per_minute: 60.0 }]
  show = Show.new([player(:flute)], formations, tempos)
  (seconds, count) = each((0.125, 0.25), (2.75, 4.75))
  expect show.count_at(seconds) == count
  expect show.positions_at_seconds(seconds) == [point(count, 0.0)]
}

test "trumpets forty yards behind the drums are 107 milliseconds late, at any tempo" {
  tempos = [TempoChange { count: 0, per_minute: each(60.0, 180.0) }]
  show =
    Show.new([player(:trumpet), player(:snare)], [formation(0, [(0.0, 40.0), (0.0, 0.0)])], tempos)
  chords = show.chords([Note { performer: 0, count: 8.0 }, Note { performer: 1, count: 8.0 }], seat)
  expect chords.size == 1 and chords[0].spread.is_near(0.1066, 1e-4)
  expect chords[0].sections.map(delay => (delay.section, delay.earliest))
    == [("snare", 0.0), ("trumpet", chords[0].spread)]
}

test "a note leaves from where its performer is as it's played" {
  formations = [formation(0, [(0.0, 0.0)]), formation(16, [(0.0, 16.0)])]
  tempos = steady[..] + [TempoChange { count: 4, per_minute: 60.0 }]
  show = Show.new([player(:flute)], formations, tempos)
  (count, played, yards) = each((0.0, 0.0, 20.0), (6.5, 4.5, 26.5), (20.0, 18.0, 36.0))
  for arrival in show.arrivals([Note { performer: 0, count }], seat) {
    expect arrival.played == played and arrival.heard.is_near(played + yards / 375.344, 1e-6)
  }
}

test "a note needs a performer, and a listener needs a place" {
  show = Show.new([player(:flute)], [formation(0, [(0.0, 0.0)])], steady)
  notes = [Note { performer: 0, count: 0.0 }, Note { performer: 1, count: 0.0 }]
  expect show.chords(notes, seat) fails :note_without_performer(1)
  expect show.chords([], Listener {
    ..seat,
    point: point(F64.nan(), 0.0),
  }) fails :listener_out_of_range

  expect show.chords([], seat) == []
}

test "troublesome counts gather every kind of trouble, and leave out the clean counts" {
  formations = [
    formation(0, [(0.0, 0.0), (2.0, 0.0), (0.0, 30.0)]),
    formation(3, [(2.0, 0.0), (0.0, 0.0), (0.0, 30.0)]),
    formation(4, [(3.0, 0.0), (0.0, 0.0), (0.0, 30.0)]),
  ]

  show = Show.new([player(:snare), player(:flute), player(:trumpet)], formations, steady)
  notes = [(0, 0.0), (1, 0.0), (1, 2.75), (2, 2.75), (1, 9.0), (2, 9.0 - 1e-12)].map(
    ((performer, count)) => Note { performer, count }
  )
  [_, early, late] = show.chords(notes, seat) else panic("there are three chords")
  crossing = trouble.Trouble.near_collision(0, 1)
  expect show.troublesome_counts(notes, seat, Tolerances {}) == [
    TroublesomeCount { count: 1, troubles: [crossing] },
    TroublesomeCount { count: 2, troubles: [crossing, :ragged_chord(2.75, early.spread)] },
    TroublesomeCount { count: 3, troubles: [crossing] },
    TroublesomeCount { count: 4, troubles: [:long_stride(0)] },
    TroublesomeCount { count: 9, troubles: [:ragged_chord(late.count, late.spread)] },
  ]

  lenient = Tolerances { clearance: 0.5, spread: late.spread }
  expect show.troublesome_counts(notes, seat, lenient) == [
    TroublesomeCount { count: 2, troubles: [crossing] },
    TroublesomeCount { count: 4, troubles: [:long_stride(0)] },
  ]
}

test "a chord that's exactly as wide as is allowed isn't ragged when it's played again" {
  show =
    Show.new([player(:trumpet), player(:snare)], [formation(0, [(0.0, 40.0), (0.0, 0.0)])], steady)
  notes = List.filled_by(128, i => Note { performer: i % 2, count: F64(i / 2) })
  tolerances = Tolerances { spread: show.chords(notes, seat)[0].spread }
  expect show.troublesome_counts(notes, seat, tolerances).map(each => each.count) == []
}

// Returns the spots of piles of these sizes, which are ten yards apart.
fn piles(sizes: [Size]) -> List<(F64, F64)> {
  var spots = List<(F64, F64)>()
  for index, size in sizes { spots.grow_by(size, (10.0 * F64(index), 0.0)) }
  spots
}

fn as_troubles(found: [NearCollision]) -> List<Trouble> {
  found.map(near => Trouble.near_collision(near.performers.0, near.performers.1))
}

test "a count lists its first hundred close pairs, and then how many were left out" {
  show = trumpets([formation(0, piles([16])), formation(4, piles([16]))])
  pairs = as_troubles(show.near_collisions(1.0))
  expect pairs.size == 120
  expect pairs[0] == :near_collision(0, 1) and pairs[99] == :near_collision(9, 10)

  troubles = pairs[..100] + [Trouble.more_near_collisions(20)]
  expect show.troublesome_counts([], seat, Tolerances {})
    == List.filled_by(5, count => TroublesomeCount { count, troubles })
}

test "nothing is left out of a hundred close pairs, and one is of a hundred and one" {
  has_extra = each(false, true)
  spots = piles([14, 4, 3, if has_extra { 2 } else { 0 }])
  show = trumpets([formation(0, spots), formation(4, spots)])
  var troubles = as_troubles(show.near_collisions(1.0)[..100])
  if has_extra { troubles.push(:more_near_collisions(1)) }
  expect show.troublesome_counts([], seat, Tolerances {})
    == List.filled_by(5, count => TroublesomeCount { count, troubles })
}

test "a pile crowds out the pairs who meet later, but not a long stride or a ragged chord" {
  pile = piles([16])
  show = trumpets([
    formation(0, [(0.0, 40.0), (2.0, 40.0)] + pile),
    formation(1, [(0.0, 40.0), (0.0, 40.0)] + pile),
  ])

  notes = [0, 2].map(performer => Note { performer, count: 1.0 })
  troubles = show.troublesome_counts(notes, seat, Tolerances {})[1].troubles
  expect troubles[..2] == [:long_stride(1), :near_collision(2, 3)]
  expect troubles[100..] == [
    :near_collision(11, 12),
    :more_near_collisions(21),
    :ragged_chord(1.0, show.chords(notes, seat)[0].spread),
  ]
}

expect Tolerances {} == Tolerances { clearance: 1.0, spread: 0.05 }

test "a path is drawn in the order of its points, which all have to be in range" {
  bend = [point(0.0, 0.0), point(3.0, 0.0), point(3.0, 4.0)]
  expect path_through(bend, :straight) == bend
  expect path_through([bend[0], point(each(F64.nan(), 10_001.0), 0.0)], :curved) fails :bad_path
}

// A file of three whose leader has turned a corner at the origin, and where they're all headed.
const caught = [(0.0, 2.0), (-2.0, 0.0), (-6.0, 0.0)]
const around = [(0.0, 10.0), (0.0, 6.0), (0.0, 2.0)]
const cutting = file_of(3)
const turning = Route { ..cutting, inside: in_front_of(1, [(0.0, 0.0)]) }
const bystander = [(0.5, -0.5)]

test "a file that's caught partway around a corner turns it, if its route gives the corner" {
  show = one_move(caught, around, [turning])
  expect show.positions(4.0) == points([(0.0, 4.0), (0.0, 0.0), (-4.0, 0.0)])
  expect show.positions(12.0) == points([(0.0, 8.0), (0.0, 4.0), (0.0, 0.0)])
  expect is_near(one_move(caught, around, [cutting]).positions(4.0)[1], point(-0.793, 1.207), 1e-3)
}

test "a follower can stop short of a corner that's inside the file" {
  ends = [(0.0, 7.0), (0.0, 3.0), (-1.0, 0.0)]
  show = one_move(caught, ends, [turning], counts: 8)
  expect show.positions(4.0) == points([(0.0, 4.5), (0.0, 0.5), (-3.5, 0.0)])
  expect one_move(caught, ends, [cutting], counts: 8) fails :bad_route(1, :off_path(2))
}

fn tenors_take(route: Route) -> Show {
  formations = [formation(0, caught), formation(10, around, [route])]
  Show.new(List.filled(3, player(:tenors)), formations, steady)
}

test "strides are measured around a corner that's inside the file" {
  strides = tenors_take(turning).long_strides()
  expect strides.size == 30 and strides.all(stride => stride.length.is_near(0.8, 1e-9))

  shorter = tenors_take(cutting).long_strides()
  expect shorter.size == 10 and shorter.all(stride => stride.performer == 0)
}

test "near collisions are found at a corner that's inside the file" {
  found = one_move(caught[..] + bystander, around[..] + bystander, [turning]).near_collisions(1.0)
  expect found.map(near => (near.performers, near.first_count, near.last_count, near.closest_count))
    == [((1, 3), 4, 5, 4.0), ((2, 3), 12, 13, 12.0)]
  expect found.all(near => near.distance.is_near(0.707, 1e-3))
}

test "a follower in a countermarch takes the points in front of them in order" {
  route = Route { ..file_of(2), inside: in_front_of(1, [(0.0, 0.0), (0.0, 2.0)]) }
  show = one_move([(-1.0, 2.0), (-1.0, 0.0)], [(-5.0, 2.0), (-1.0, 2.0)], [route], counts: 8)
  expect show.positions(2.0) == points([(-2.0, 2.0), (0.0, 0.0)])
  expect show.positions(4.0) == points([(-3.0, 2.0), (0.0, 1.0)])
  expect show.positions(6.0) == points([(-4.0, 2.0), (0.0, 2.0)])
}

fn is_on_line(place: Point, line: [Point]) -> Bool {
  any i in 1..line.size {
    apart(line[i - 1], place) + apart(place, line[i]) <= apart(line[i - 1], line[i]) + 1e-12
  }
}

test "a curve through a point inside the file is the one that the editor draws" {
  show = one_move(caught, around, [Route { ..turning, via: [point(0.0, 6.0)], shape: :curved }])
  given = points([(-6.0, 0.0), (-2.0, 0.0), (0.0, 0.0), (0.0, 2.0), (0.0, 6.0), (0.0, 10.0)])
  drawn = path_through(given, :curved)
  for tick in 0..=320 {
    for place in show.positions(F64(tick) / 20.0) { expect is_on_line(place, drawn) }
  }
}

test "a point inside a file has to be for one of its followers" {
  who: Size = each(0, 3, 9)
  route = Route { ..turning, inside: turning.inside + in_front_of(who, [(0.0, 0.0)]) }
  (from, to) = (caught[..] + bystander, around[..] + bystander)
  expect one_move(from, to, [route]) fails :bad_route(1, :not_a_follower(named)) and named == who
}

test "a point inside a file has to be in range" {
  bad = each(20_000.0, F64.nan(), F64.infinity())
  route = Route { ..cutting, inside: in_front_of(1, [each((bad, 0.0), (0.0, -bad))]) }
  expect one_move(caught, around, [route]) fails :bad_route(1, :point_out_of_range(0))
}

// The tests below generate whole shows, and check them against nothing but closely spaced
// positions.

type Spot = (Cell, Cell)
type Counts = Int where 1 <= it <= 4

const largest_band = 16
type BandSize = Int where 2 <= it <= largest_band

// One performer's part in a move. Unless `place` is 0, they ask to follow the performer before
// them, by way of `inside`.
data Part {
  spot: Spot,
  via: [Spot; 2]?,
  inside: [Spot; 2]?,
  shape: Shape,
  place: Cell,
  wait: Counts?,
}

data Move { counts: Counts, parts: [Part; largest_band], longest_file: FileSize }
type FileSize = Int where 1 <= it <= largest_band

fn write_formations(opening: [Spot], moves: [Move]) -> List<Formation> {
  var formations: List<Formation> = [Formation { count: 0, spots: on_grid(opening) }]
  for move in moves {
    before = formations[formations.size - 1]
    parts = move.parts[..opening.size]
    var spots = on_grid(parts.map(part => part.spot)), routes = List<Route>(), waits = List<Wait>()
    for file in files_of(before.spots, move) {
      waits += waits_of(file, move)
      (leader, followers) = (file[0], file[1..])
      var via = if parts[leader].via is some(cells) { on_grid(cells) } else { List<Point>() }

      // The path turns beside each follower's spot, so that they end just off it.
      for who in reverse followers {
        via.push(spots[who])
        spots[who] += point(0.03, -0.02) * F64(parts[who].place)
      }

      var inside = List<InsidePoint>()
      for who in followers {
        cells = parts[who].inside else continue
        inside += on_grid(cells).map(place => InsidePoint { in_front_of: who, point: place })
      }

      if via.is_empty() { continue }
      routes.push(Route { leader, followers, via, shape: parts[leader].shape, inside })
    }

    formations.push(Formation { count: before.count + move.counts, spots, routes, waits })
  }

  formations
}

// Splits the band into files. Nobody follows a performer whose cell they start or end in.
fn files_of(starts: [Point], move: Move) -> List<List<Size>> {
  var files: List<List<Size>> = [[0]]
  for who in 1..starts.size {
    edit file = files[files.size - 1]
    has_room =
      apart(starts[who], starts[who - 1]) > 0.5 and move.parts[who].spot != move.parts[who - 1].spot
    if move.parts[who].place != 0 and has_room and file.size < move.longest_file {
      file.push(who)
    } else {
      files.push([who])
    }
  }

  files
}

// Nobody steps off before the one in front, so the file keeps its order.
fn waits_of(file: [Size], move: Move) -> List<Wait> {
  var given = List<Wait>(), counts = 0
  for performer in file {
    counts = max(counts, (move.parts[performer].wait else 0) % move.counts)
    if counts > 0 { given.push(Wait { performer, counts }) }
  }

  given
}

const quartet = [
  player(:trumpet),
  player(:sousaphone),
  player(:color_guard),
  player(:front_ensemble),
]

const quartet_limits = [1.0, 5.0 / 6.0, 1.25, 0.0]

fn band_of(size: BandSize) -> List<Performer> { List.filled_by(size, who => quartet[who % 4]) }

const frames_per_count = 200

// Returns everyone's positions through the step that lands on `count`.
fn film(show: Show, count: Int) -> List<List<Point>> {
  List.filled_by(frames_per_count + 1, frame => {
    show.positions(max(0.0, F64(count - 1) + F64(frame) / F64(frames_per_count)))
  })
}

// Returns how far a performer moves from each frame to the next.
fn hops(frames: [List<Point>], who: Int) -> List<F64> {
  List.filled_by(frames_per_count, frame => apart(frames[frame][who], frames[frame + 1][who]))
}

// Returns how many of the editor's points a performer may turn at, in the move that has `count`.
fn turns(formations: [Formation], who: Size, count: Int) -> Int {
  next = formations.first_where(each => each.count >= count) else return 0
  route =
    next.routes.first_where(each => each.leader == who or each.followers.has(who)) else return 0
  route.followers.size + route.inside.size + route.via.size
}

fn pairs_in(size: BandSize) -> List<(Size, Size)> {
  var pairs = List<(Size, Size)>()
  for second in 0..size {
    for first in 0..second { pairs.push((first, second)) }
  }

  pairs
}

test "everyone marches onto each spot on its count, whatever the tempo does" (
  size: BandSize,
  opening: [Spot; largest_band],
  moves: [Move; 3],
  tempos: [(CountsPerMinute, Bool); 4],
) {
  formations = write_formations(opening[..size], moves)
  changes = List.filled_by(4, i => TempoChange {
    count: 3 * i,
    per_minute: tempos[i].0,
    is_gradual: tempos[i].1,
  })

  show = Show.new(band_of(size), formations, changes)
  for written in formations {
    count = F64(written.count)
    expect show.positions_at_seconds(show.seconds_at(count)) == written.spots

    // Nobody gets there, or leaves, by a jump.
    for nearby in [max(0.0, count - 1e-9), count + 1e-9] {
      for who, place in show.positions(nearby) { expect apart(place, written.spots[who]) < 1e-6 }
    }
  }
}

test "a wait only changes when that performer marches that move" (
  size: BandSize,
  opening: [Spot; largest_band],
  moves: [Move; 3],
) {
  formations = write_formations(opening[..size], moves)
  show = Show.new(band_of(size), formations, steady)
  plain = Show.new(band_of(size), formations.map(each => waiting(each, [])), steady)
  for index, move in moves {
    (from, to) = (formations[index], formations[index + 1])
    for tick in 0..=8 * move.counts {
      gone = F64(tick) / 8.0
      for who, place in show.positions(F64(from.count) + gone) {
        wait = F64(to.waits.first_where(each => each.performer == who)?.counts else 0)
        if wait == 0.0 {
          expect place == plain.positions(F64(from.count) + gone)[who]
        } else if gone <= wait {
          expect place == from.spots[who]
        } else {
          unhurried = (gone - wait) * F64(move.counts) / (F64(move.counts) - wait)
          expect is_near(place, plain.positions(F64(from.count) + unhurried)[who])
        }
      }
    }
  }
}

test "a wait of 0 changes nothing" (size: BandSize, opening: [Spot; largest_band], move: Move) {
  [from, to] = write_formations(opening[..size], [move]) else panic("there's one move")
  zeros = List.filled_by(size, who => (Size(who), 0))
  show = Show.new(band_of(size), [from, waiting(to, zeros)], steady)
  plain = Show.new(band_of(size), [from, waiting(to, [])], steady)
  expect show.long_strides() == plain.long_strides()
  expect show.near_collisions(1.0) == plain.near_collisions(1.0)
  for count in 1..=to.count { expect film(show, count) == film(plain, count) }
}

test "the strides that are flagged are those that are seen to be too long" (
  size: BandSize,
  opening: [Spot; largest_band],
  moves: [Move; 2],
) {
  formations = write_formations(opening[..size], moves)
  show = Show.new(band_of(size), formations, steady)
  flagged = show.long_strides()
  expect flagged.map(stride => (stride.count, stride.performer)).is_sorted()
  for count in 0..=formations[2].count + 1 {
    frames = film(show, count)
    for who in 0..size {
      (seen, limit) = (hops(frames, who).sum(), quartet_limits[who % 4])
      if flagged.first_where(stride => stride.count == count and stride.performer == who)
          is some(stride) {
        // The frames cut each sharp turn by at most one hop, and a curve's bends by one more.
        cut = F64(turns(formations, who, count) + 1) / F64(frames_per_count)
        expect stride.length > limit and stride.limit == limit
        expect stride.length * (1.0 - cut) <= seen <= stride.length + 1e-9
      } else {
        expect seen <= limit + 1e-6
      }
    }
  }
}

test "the pairs that are flagged are those that are seen to be too close" (
  size: BandSize,
  opening: [Spot; largest_band],
  moves: [Move; 2],
  is_roomy: Bool,
) {
  clearance = if is_roomy { 2.0 } else { 0.5 }
  formations = write_formations(opening[..size], moves)
  show = Show.new(band_of(size), formations, steady)
  flagged = show.near_collisions(clearance)
  expect flagged.map(near => (near.first_count, near.performers)).is_sorted()
  for near in flagged {
    places = show.positions(near.closest_count)
    expect apart(places[near.performers.0], places[near.performers.1]).is_near(near.distance, 1e-9)
    expect near.distance < clearance
    expect F64(near.first_count - 1) <= near.closest_count <= F64(near.last_count)
  }

  for count in 0..=formations[2].count {
    frames = film(show, count)
    for (a, b) in pairs_in(size) {
      seen = frames.map(places => apart(places[a], places[b])).min() else panic("there are frames")
      covering = flagged.filter(
        near => near.performers == (a, b) and near.first_count <= count <= near.last_count
      )
      if covering is [near] {
        // Between frames, they can only get nearer by what they move in one.
        blur = (hops(frames, a).sum() + hops(frames, b).sum()) / F64(frames_per_count)
        expect near.distance - 1e-9 <= seen < clearance + blur
      } else {
        expect covering.is_empty() and seen >= clearance - 1e-6
      }
    }
  }
}

test "a note is heard a finite time after it's played, wherever the listener and whatever the tempo" (
  corners: [(Cell, Cell); 3],
  tempos: [CountsPerMinute; 2],
  is_gradual: Bool,
  counts: units.WholeCount,
  count: Count,
  height: sound.Height,
  celsius: sound.Celsius,
) {
  places = corners.map(((x, y)) => (F64(x) * 2500.0, F64(y) * 2500.0))
  last = max(counts, 1)
  show = Show.new(
    [player(:flute)],
    [formation(0, [places[0]]), formation(last, [places[1]])],
    [
      TempoChange { count: 0, per_minute: tempos[0] },
      TempoChange { count: last, per_minute: tempos[1], is_gradual },
    ],
  )

  listener = Listener { point: point(places[2].0, places[2].1), height, celsius }
  arrival = show.arrivals([Note { performer: 0, count }], listener)[0]

  // In dry air, sound travels 20.046 meters a second for each root of a kelvin.
  meters = apart(show.positions(count)[0], listener.point).hypot(height) * 0.9144
  delay = meters / (20.046 * (celsius + 273.15).sqrt())
  expect 0.0 <= arrival.played <= arrival.heard < 1e8
  expect (arrival.heard - arrival.played).is_near(delay, 1e-4 * delay + 1e-7)
}

test "whether a chord is ragged doesn't depend on when it's played" (
  spots: [Spot; 2],
  per_minute: CountsPerMinute,
  count: Count,
) {
  opening = Formation { count: 0, spots: on_grid(spots) }
  show = Show.new(band_of(2), [opening], [TempoChange { count: 0, per_minute }])
  own = show.chords([0, 1].map(performer => Note { performer, count: 0.0 }), seat)[0].spread
  spread = max(own - each(0.0, 1e-5), 0.0)

  notes = [0, 1].map(performer => Note { performer, count })
  found = show.troublesome_counts(notes, seat, Tolerances { spread })
  is_ragged = found.any(each => each.troubles.any(one => one is :ragged_chord(_, _)))
  expect is_ragged == (own - spread > 1e-6)
}

type Pile = Int where 0 <= it <= 2

// Twenty-four performers in three piles make from 84 to 276 close pairs.
test "the pairs that are listed and left out are all of them, as performers move between piles" (
  places: [[Pile; 24]; 3],
  counts: Counts,
) {
  show = trumpets(List.filled_by(3, index => {
    formation(index * counts, places[index].map(pile => (3.0 * F64(pile), 0.0)))
  }))

  (strides, found) = (show.long_strides(), show.near_collisions(1.0))
  listed = show.troublesome_counts([], seat, Tolerances {})
  expect listed.size == 2 * counts + 1
  for count, entry in listed {
    close = found.filter(near => near.first_count <= count <= near.last_count)
    long = strides.filter(stride => stride.count == count)
    var troubles = long.map(stride => Trouble.long_stride(stride.performer))
    troubles += as_troubles(close.first_items(100))
    pairs = Set.of(close.map(near => near.performers)).size
    if pairs > 100 { troubles.push(:more_near_collisions(pairs - 100)) }
    expect entry == TroublesomeCount { count, troubles }
  }
}
