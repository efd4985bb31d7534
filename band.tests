import ./src/route { Route }
import ./src/sketch { Cell, formation, on_grid, player, point }
import ./src/tempo { CountsPerMinute }

const steady = [TempoChange { count: 0, per_minute: 120.0 }]

test "a show needs as many performers as spots" {
  opening = formation(0, [(0.0, 0.0), (2.0, 0.0)])
  expect Show.new([player(:flute)], [opening], steady) fails :wrong_band_size(1, 2)
}

const front_row = Listener { point: point(0.0, -10.0), height: 0.0 }

test "trumpets forty yards behind the drums are 107 milliseconds late, at any tempo" {
  tempos = [TempoChange { count: 0, per_minute: each(60.0, 180.0) }]
  show =
    Show.new([player(:trumpet), player(:snare)], [formation(0, [(0.0, 40.0), (0.0, 0.0)])], tempos)
  chords =
    show.chords([Note { performer: 0, count: 8.0 }, Note { performer: 1, count: 8.0 }], front_row)
  expect chords.size == 1 and chords[0].spread.is_near(0.1066, 1e-4)
  expect chords[0].sections.map(delay => (delay.section, delay.earliest))
    == [("snare", 0.0), ("trumpet", chords[0].spread)]
}

test "a note leaves from where its performer is as it's played" {
  formations = [formation(0, [(0.0, 0.0)]), formation(16, [(0.0, 16.0)])]
  tempos = steady[..] + [TempoChange { count: 4, per_minute: 60.0 }]
  show = Show.new([player(:flute)], formations, tempos)
  (count, played, yards) = each((0.0, 0.0, 10.0), (6.5, 4.5, 16.5), (20.0, 18.0, 26.0))
  for arrival in show.arrivals([Note { performer: 0, count }], front_row) {
    expect arrival.played == played and arrival.heard.is_near(played + yards / 375.344, 1e-6)
  }
}

test "a note needs a performer, and a listener needs a place" {
  show = Show.new([player(:flute)], [formation(0, [(0.0, 0.0)])], steady)
  notes = [Note { performer: 0, count: 0.0 }, Note { performer: 1, count: 0.0 }]
  expect show.chords(notes, front_row) fails :note_without_performer(1)
  expect show.chords([], Listener {
    ..front_row,
    point: point(F64.nan(), 0.0),
  }) fails :listener_out_of_range

  expect show.chords([], front_row) == []
}

test "troublesome counts gather every kind of trouble, and leave out the clean counts" {
  formations = [
    formation(0, [(0.0, 0.0), (2.0, 0.0), (0.0, 30.0)]),
    formation(3, [(2.0, 0.0), (0.0, 0.0), (0.0, 30.0)]),
    formation(4, [(3.0, 0.0), (0.0, 0.0), (0.0, 30.0)]),
  ]

  show = Show.new([player(:snare), player(:flute), player(:trumpet)], formations, steady)
  notes = [(0, 0.0), (1, 0.0), (1, 2.75), (2, 2.75), (1, 9.0), (2, 9.0 - 1e-12)].map(
    ((performer, count)) => Note { performer, count }
  )
  [_, early, late] = show.chords(notes, front_row) else panic("there are three chords")
  crossing = trouble.Trouble.near_collision(0, 1)
  expect show.troublesome_counts(notes, front_row, Tolerances {}) == [
    TroublesomeCount { count: 1, troubles: [crossing] },
    TroublesomeCount { count: 2, troubles: [crossing, :ragged_chord(2.75, early.spread)] },
    TroublesomeCount { count: 3, troubles: [crossing] },
    TroublesomeCount { count: 4, troubles: [:long_stride(0)] },
    TroublesomeCount { count: 9, troubles: [:ragged_chord(late.count, late.spread)] },
  ]

  lenient = Tolerances { clearance: 0.5, spread: late.spread }
  expect show.troublesome_counts(notes, front_row, lenient) == [
    TroublesomeCount { count: 2, troubles: [crossing] },
    TroublesomeCount { count: 4, troubles: [:long_stride(0)] },
  ]
}

// The tests below generate whole shows, and check them against nothing but closely spaced
// positions.

type Spot = (Cell, Cell)
type Counts = Int where 1 <= it <= 4

// One move for a band of four. `follows` asks for performer 1 to follow performer 0.
data Move { counts: Counts, spots: [Spot; 4], vias: [[Spot; 2]?; 4], shape: Shape, follows: Bool }

fn write_formations(opening: [Spot; 4], moves: [Move]) -> List<Formation> {
  var formations: List<Formation> = [Formation { count: 0, spots: on_grid(opening) }]
  for move in moves {
    before = formations[formations.size - 1]
    var spots = on_grid(move.spots), routes = List<Route>()
    for leader, cells in move.vias {
      if cells is some(via) {
        routes.push(Route { leader, via: on_grid(via), shape: move.shape })
      }
    }

    // The follower ends just off the path, near its second turn, if that keeps the two in order.
    if move.follows and move.vias[0] is some(via) and move.vias[1] is none {
      turn = on_grid(via)[1]
      if before.spots[0] != before.spots[1] and turn != spots[0] {
        routes[0].followers = [1]
        spots[1] = turn + point(0.03, -0.02)
      }
    }

    formations.push(Formation { count: before.count + move.counts, spots, routes })
  }

  formations
}

const quartet = [
  player(:trumpet),
  player(:sousaphone),
  player(:color_guard),
  player(:front_ensemble),
]

const frames_per_count = 200

// Returns everyone's positions through the step that lands on `count`.
fn film(show: Show, count: Int) -> List<List<Point>> {
  List.filled_by(frames_per_count + 1, frame => {
    show.positions(max(0.0, F64(count - 1) + F64(frame) / F64(frames_per_count)))
  })
}

fn apart(a: Point, b: Point) -> F64 { (a.x - b.x).hypot(a.y - b.y) }

// Returns how far a performer moves from each frame to the next.
fn hops(frames: [List<Point>], who: Int) -> List<F64> {
  List.filled_by(frames_per_count, frame => apart(frames[frame][who], frames[frame + 1][who]))
}

test "everyone marches onto each spot on its count, whatever the tempo does" (
  opening: [Spot; 4],
  moves: [Move; 3],
  tempos: [(CountsPerMinute, Bool); 4],
) {
  formations = write_formations(opening, moves)
  changes = List.filled_by(4, i => TempoChange {
    count: 3 * i,
    per_minute: tempos[i].0,
    is_gradual: tempos[i].1,
  })

  show = Show.new(quartet, formations, changes)
  for written in formations {
    count = F64(written.count)
    expect show.positions_at_seconds(show.seconds_at(count)) == written.spots

    // Nobody gets there, or leaves, by a jump.
    for nearby in [max(0.0, count - 1e-9), count + 1e-9] {
      for who, place in show.positions(nearby) { expect apart(place, written.spots[who]) < 1e-6 }
    }
  }
}

test "the strides that are flagged are those that are seen to be too long" (
  opening: [Spot; 4],
  moves: [Move; 2],
) {
  formations = write_formations(opening, moves)
  show = Show.new(quartet, formations, steady)
  flagged = show.long_strides()
  for count in 0..=formations[2].count + 1 {
    frames = film(show, count)
    for who, limit in [1.0, 5.0 / 6.0, 1.25, 0.0] {
      seen = hops(frames, who).sum()
      if flagged.first_where(stride => stride.count == count and stride.performer == who)
          is some(stride) {
        // The frames cut each of up to three sharp turns by at most one hop in 200.
        expect stride.length > limit and stride.limit == limit
        expect seen - 1e-9 <= stride.length <= seen * 1.02
      } else {
        expect seen <= limit + 1e-6
      }
    }
  }
}

test "the pairs that are flagged are those that are seen to be too close" (
  opening: [Spot; 4],
  moves: [Move; 2],
  is_roomy: Bool,
) {
  clearance = if is_roomy { 2.0 } else { 0.5 }
  formations = write_formations(opening, moves)
  show = Show.new(quartet, formations, steady)
  flagged = show.near_collisions(clearance)
  for near in flagged {
    places = show.positions(near.closest_count)
    expect apart(places[near.performers.0], places[near.performers.1]).is_near(near.distance, 1e-9)
    expect near.distance < clearance
    expect F64(near.first_count - 1) <= near.closest_count <= F64(near.last_count)
  }

  for count in 0..=formations[2].count {
    frames = film(show, count)
    for (a, b) in [(0, 1), (0, 2), (0, 3), (1, 2), (1, 3), (2, 3)] {
      seen = frames.map(places => apart(places[a], places[b])).min() else panic("there are frames")
      covering = flagged.filter(
        near => near.performers == (a, b) and near.first_count <= count <= near.last_count
      )
      if covering is [near] {
        // Between frames, they can only get nearer by what they move in one.
        blur = (hops(frames, a).sum() + hops(frames, b).sum()) / F64(frames_per_count)
        expect near.distance - 1e-9 <= seen < clearance + blur
      } else {
        expect covering.is_empty() and seen >= clearance - 1e-6
      }
    }
  }
}
