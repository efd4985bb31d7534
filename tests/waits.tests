// How waits change where performers are, and which are refused.

import /band { Show }
import /src/route { Route }
import /src/sound { Note }
import /src/tempo { TempoChange }
import ./helpers/drills { BandSize, DrawnMove, Spot, band_of, film, largest_band, write_formations }
import ./helpers/shows { one_move, troublesome, trumpets }
import ./helpers/sketch {
  are_ms, file_of, formation, is_near, point, points, seat, steady, waiting,
}

fn solo(waits: [(Size, Int)], yards: F64 = 12.0) -> Show {
  one_move([(0.0, 0.0)], [(yards, 0.0)], waits: waits)
}

test "a performer stands through their wait, and marches evenly in the counts that are left" {
  show = solo([(0, 4)])
  (count, x) = each((2.0, 0.0), (4.0, 0.0), (4.5, 0.5), (10.0, 6.0), (16.0, 12.0))
  expect show.positions(count) == [point(x, 0.0)]
  expect show.long_strides() == []
}

test "a longer wait makes longer strides, on just the counts that are marched" {
  (wait, length) = each((6, 1.2), (15, 12.0))
  show = solo([(0, wait)])
  marched = List.filled_by(16 - wait, i => wait + 1 + i)
  expect show.long_strides().map(stride => stride.count) == marched
  expect show.long_strides().all(stride => stride.length.is_near(length, 1e-9))
  expect troublesome(show) == marched
}

test "a line steps off two counts apart, and arrives together" {
  (from, to) = ([0.0, 2.0, 4.0, 6.0].map(x => (x, 0.0)), [0.0, 2.0, 4.0, 6.0].map(x => (x, 10.0)))
  show = one_move(from, to, waits: [(3, 6), (0, 0), (2, 4), (1, 2)])
  for who, y in [5.0, 4.2857, 3.3333, 2.0] {
    place = show.positions(8.0)[who]
    expect place.x == from[who].0 and place.y.is_near(y, 5e-5)
  }

  expect show.positions(16.0) == points(to) and troublesome(show) == []
}

test "a wait can let someone cross first" {
  (from, to) = ([(-5.0, 0.0), (0.0, -5.0)], [(5.0, 0.0), (0.0, 5.0)])
  expect one_move(from, to).near_collisions(1.0) is [near]
    and (near.first_count, near.last_count) == (7, 10)
  expect one_move(from, to, waits: [(1, 6)]).near_collisions(1.0) == []
}

test "someone who waits can be run into" {
  (from, to) = ([(-2.5, 0.0), (0.0, 0.0)], [(7.5, 0.0), (0.0, 8.0)])
  expect one_move(from, to).near_collisions(1.0) == []
  expect one_move(from, to, waits: [(1, 8)]).near_collisions(1.0) is [near]
    and (near.first_count, near.last_count, near.closest_count, near.distance) == (3, 6, 4.0, 0.0)
}

test "a wait holds on a route, and is for that move alone" {
  opening = formation(0, [(0.0, 0.0)])
  flank = Route { leader: 0, via: [point(4.0, 0.0)], shape: :straight }
  turned = waiting(formation(16, [(4.0, 4.0)], [flank]), [(0, 8)])
  last = formation(24, [(4.0, 8.0)])

  once = trumpets([opening, turned, last])
  expect [8.0, 12.0, 14.0, 20.0].map(count => once.positions(count)[0])
    == points([(0.0, 0.0), (4.0, 0.0), (4.0, 2.0), (4.0, 6.0)])

  twice = trumpets([opening, turned, waiting(last, [(0, 4)])])
  expect [20.0, 22.0].map(count => twice.positions(count)[0]) == points([(4.0, 4.0), (4.0, 6.0)])
}

test "a wait is in counts whatever the tempo does, and notes leave from where it has the player" {
  show = trumpets(
    [formation(0, [(0.0, 50.0)]), waiting(formation(16, [(0.0, 42.0)]), [(0, 8)])],
    steady[..] + [TempoChange { count: 4, per_minute: 60.0 }],
  )

  expect show.positions_at_seconds(6.0) == [point(0.0, 50.0)]
  expect show.positions_at_seconds(10.0) == [point(0.0, 46.0)]
  arrivals = show.arrivals([8.0, 12.0].map(count => Note { performer: 0, count }), seat)
  expect are_ms(arrivals.map(arrival => arrival.heard), [6186.5, 10175.8])
}

test "a bad wait is refused, even for someone whose spot doesn't change" {
  yards = each(12.0, 0.0)
  for counts in [16, 17, Int.max_value()] {
    expect solo([(0, counts)], yards) fails :bad_wait(1, 0, :too_long)
  }

  for counts in [-1, Int.min_value()] {
    expect solo([(0, counts)], yards) fails :bad_wait(1, 0, :negative)
  }

  for counts in [4, 0] {
    expect solo([(1, counts)], yards) fails :bad_wait(1, 1, :unknown_performer)
    expect solo([(0, counts), (0, counts)], yards) fails :bad_wait(1, 0, :given_twice)
  }
}

const pair = [(0.0, 0.0), (2.0, 0.0)]

test "any wait in the opening formation is refused" {
  formations = [waiting(formation(0, pair), [(1, each(4, 0))]), formation(16, pair)]
  expect trumpets(formations[..each(1, 2)]) fails :bad_wait(0, 1, :into_opening)
}

test "a wait has to fit its own move, and the first that's bad is named" {
  last = waiting(formation(20, pair), [(1, 4), (0, -1)])
  expect trumpets([formation(0, pair), formation(16, pair), last]) fails :bad_wait(2, 1, :too_long)
}

const file = file_of(3)

// A file of three, two yards apart, that marches eight yards along the x axis.
fn advance(waits: [(Size, Int)]) -> Show {
  one_move(
    [4.0, 2.0, 0.0].map(x => (x, 0.0)),
    [12.0, 10.0, 8.0].map(x => (x, 0.0)),
    [file],
    waits: waits,
  )
}

test "a bad wait is refused before a bad route" {
  (from, to) = ([(2.0, 0.0), (0.0, 0.0)], [(10.0, 0.0), (8.0, 1.0)])
  expect one_move(from, to, [file_of(2)], waits: [(1, 16)]) fails :bad_wait(1, 1, :too_long)
  expect one_move(from, to, [file_of(2)], waits: [(1, 4)]) fails :bad_route(1, :off_path(1))
}

test "a file can step off from the front, or from the back while there's room" {
  expect advance([(1, 8), (2, 12)]).positions(12.0) == points([(10.0, 0.0), (6.0, 0.0), (0.0, 0.0)])
  expect advance([(0, 3)]).positions(3.0) == points([(4.0, 0.0), (3.5, 0.0), (1.5, 0.0)])
  expect advance([(0, 15), (1, 15), (2, 15)]) succeeds
}

test "a follower can't draw level with someone who waits, or pass them" {
  counts = each(4, 5, 15)
  expect advance([(0, counts)]) fails :bad_route(1, :out_of_order(1))
  expect advance([(1, counts)]) fails :bad_route(1, :out_of_order(2))
  expect advance([(0, counts), (1, counts)]) fails :bad_route(1, :out_of_order(2))
}

test "a drift can't take a follower past someone who waits" {
  // Along the path, the follower is 0.05 yards behind on count 8, when half their drift is added.
  from = [(4.05, 0.0), (0.0, 0.0)]
  flank = file_of(2, [point(6.0, 0.0)])
  expect one_move(from, [(6.0, 4.0), (each(6.0, 6.09, 5.85), 2.0)], [flank], waits: [
    (0, 8),
  ]) succeeds
  expect one_move(from, [(6.0, 4.0), (6.15, 2.0)], [flank]) succeeds
  expect one_move(from, [(6.0, 4.0), (6.15, 2.0)], [flank], waits: [(0, 8)]) fails :bad_route(
    1,
    :out_of_order(1),
  )
}

test "a file on a lap isn't cut short to make room for a wait" {
  spots = [(4.0, 0.0), (2.0, 0.0), (0.0, 0.0)]
  lap = Route { ..file, via: points([(4.0, 4.0), (0.0, 4.0), (0.0, 0.0)]) }
  expect one_move(spots, spots, [lap], waits: [(0, 8)]) fails :bad_route(1, :out_of_order(1))
}

type Yards = Int where 1 <= it <= 12
type Delay = Int where 0 <= it <= 15

// How far someone starts ahead of the performer behind them, and the least that they end ahead.
data Place { start_gap: Yards, end_gap: Yards, wait: Delay }
type Places = List<Place> where 2 <= it.size <= 6

// The model looks at every count, and not just those on which someone steps off.
test "a straight file is refused just when its waits would bring a follower level" (
  places: Places,
  reach: Yards,
) {
  // Performer 0 is at the back.
  var from = List<(F64, F64)>(), to = List<(F64, F64)>(), tracks = List<List<F64>>()
  var start = 0.0, end = 2.0 * F64(reach)
  for place in places {
    start += F64(place.start_gap)
    end = max(end + F64(place.end_gap), start)
    from.push((start, 0.0))
    to.push((end, 0.0))
    stride = (end - start) / F64(16 - place.wait)
    tracks.push(List.filled_by(17, count => start + stride * F64(max(count - place.wait, 0))))
  }

  leader = places.size - 1
  followers = List.filled_by(leader, i => Size(leader - 1 - i))
  caught = followers.first_where(who => any count in 0..17 {
    tracks[who][count] > tracks[who + 1][count] - 1e-9
  })

  waits = List.filled_by(places.size, who => (Size(who), Int(places[who].wait)))
  show = one_move(from, to, [Route { ..file, leader, followers }], waits: waits) catch problem {
    expect caught is some(who) and problem == :bad_route(1, :out_of_order(who))
    return
  }

  expect caught is none
  for count in 0..17 {
    for who, here in show.positions(F64(count)) { expect here.x.is_near(tracks[who][count], 1e-9) }
  }
}

test "a wait only changes when that performer marches that move" (
  size: BandSize,
  opening: [Spot; largest_band],
  moves: [DrawnMove; 3],
) {
  formations = write_formations(opening[..size], moves)
  show = Show.new(band_of(size), formations, steady)
  plain = Show.new(band_of(size), formations.map(each => waiting(each, [])), steady)
  for index, move in moves {
    (from, to) = (formations[index], formations[index + 1])
    for tick in 0..=8 * move.counts {
      gone = F64(tick) / 8.0
      for who, place in show.positions(F64(from.count) + gone) {
        wait = F64(to.waits.first_where(each => each.performer == who)?.counts else 0)
        if wait == 0.0 {
          expect place == plain.positions(F64(from.count) + gone)[who]
        } else if gone <= wait {
          expect place == from.spots[who]
        } else {
          unhurried = (gone - wait) * F64(move.counts) / (F64(move.counts) - wait)
          expect is_near(place, plain.positions(F64(from.count) + unhurried)[who])
        }
      }
    }
  }
}

test "a wait of 0 changes nothing" (
  size: BandSize,
  opening: [Spot; largest_band],
  move: DrawnMove,
) {
  [from, to] = write_formations(opening[..size], [move]) else panic("there's one move")
  zeros = List.filled_by(size, who => (Size(who), 0))
  show = Show.new(band_of(size), [from, waiting(to, zeros)], steady)
  plain = Show.new(band_of(size), [from, waiting(to, [])], steady)
  expect show.long_strides() == plain.long_strides()
  expect show.near_collisions(1.0) == plain.near_collisions(1.0)
  for count in 1..=to.count { expect film(show, count) == film(plain, count) }
}
