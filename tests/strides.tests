// Which strides are too long.

import /band { Show }
import /src/drill { Drill }
import /src/formations { Formation }
import /src/roster { Instrument, Performer }
import /src/route { Route }
import /src/strides { LongStride, find_long_strides }
import ./helpers/drills {
  BandSize, DrawnMove, Spot, band_of, film, frames_per_count, hops, largest_band, quartet_limits,
  write_formations,
}
import ./helpers/sketch { formation, player, point, steady }

fn flagged(drill: Drill, performers: [Performer]) -> List<(Int, Int)> {
  find_long_strides(drill, performers).map(stride => (stride.count, Int(stride.performer)))
}

test "the same stride is fine for a trumpet and too long for a sousaphone" {
  drill = Drill.new([
    formation(0, [(0.0, 0.0), (0.0, 5.0)]),
    formation(8, [(5.0, 0.0), (5.0, 5.0)]),
    formation(10, [(7.0, 0.0), (7.0, 5.0)]),
    formation(12, [(7.0, 0.0), (7.0, 5.0)]),
  ])

  expect find_long_strides(drill, [player(:trumpet), player(:sousaphone)]) == [
    LongStride { count: 9, performer: 1, length: 1.0, limit: 5.0 / 6.0 },
    LongStride { count: 10, performer: 1, length: 1.0, limit: 5.0 / 6.0 },
  ]
}

test "a stride of exactly the limit is allowed, and a hair more isn't" {
  instrument = each(Instrument.all)
  over = each(0.0, 0.001)
  reach = 7.0 * (instrument.longest_stride + over)
  drill =
    Drill.new([formation(0, [(0.1, 0.3)]), formation(7, [(0.1 + 0.6 * reach, 0.3 + 0.8 * reach)])])
  expect flagged(drill, [player(instrument)]).size == if over > 0.0 { 7 } else { 0 }
}

// The limits again, in inches, so that a slip in the roster's table is noticed.
table longest_inches(instrument: Instrument) -> F64 {
  :color_guard                       => 45.0
  :flute or :clarinet or :saxophone or :trumpet or :mellophone => 36.0
  :trombone or :baritone or :cymbals => 32.72
  :sousaphone or :snare              => 30.0
  :tenors or :bass_drum              => 27.69
  :front_ensemble                    => 0.0
}

test "each instrument can step as many inches as it should, and not a hundredth more" {
  instrument = each(Instrument.all)
  over = each(0.0, 0.01)
  yards = (longest_inches(instrument) + over) / 36.0
  drill = Drill.new([formation(0, [(0.0, 0.0)]), formation(1, [(0.0, yards)])])
  expect flagged(drill, [player(instrument)]).size == if over > 0.0 { 1 } else { 0 }
}

test "a performer's own limit replaces the instrument's" {
  drill =
    Drill.new([formation(0, [(0.0, 0.0), (0.0, 5.0)]), formation(1, [(0.9, 0.0), (0.9, 5.0)])])
  tall = Performer { ..player(:sousaphone), longest_stride: 0.95 }
  short = Performer { ..player(:flute), longest_stride: 0.7 }
  expect flagged(drill, [tall, short]) == [(1, 1)]
}

test "a stride is measured along the route, even if it ends where it began" {
  detour = Route { leader: 0, via: [point(0.0, 1.6)], shape: each(:straight, :curved) }
  drill = Drill.new([formation(0, [(0.0, 0.0)]), formation(3, [(0.0, 0.0)], [detour])])
  expect flagged(drill, [player(:trumpet)]) == [(1, 0), (2, 0), (3, 0)]
}

test "a follower who has to catch up is flagged, and the leader isn't" {
  file = Route { leader: 0, followers: [1], via: [], shape: :straight }
  drill = Drill.new([
    formation(0, [(4.0, 0.0), (0.0, 0.0)]),
    formation(2, [(5.0, 0.0), (3.0, 0.0)], [file]),
  ])
  expect flagged(drill, [player(:trumpet), player(:trumpet)]) == [(1, 1), (2, 1)]
}

// Returns how many of the editor's points a performer may turn at, in the move that has `count`.
fn turns(formations: [Formation], who: Size, count: Int) -> Int {
  next = formations.first_where(each => each.count >= count) else return 0
  route =
    next.routes.first_where(each => each.leader == who or each.followers.has(who)) else return 0
  route.followers.size + route.inside.size + route.via.size
}

test "the strides that are flagged are those that are seen to be too long" (
  size: BandSize,
  opening: [Spot; largest_band],
  moves: [DrawnMove; 2],
) {
  formations = write_formations(opening[..size], moves)
  show = Show.new(band_of(size), formations, steady)
  flagged = show.long_strides()
  expect flagged.map(stride => (stride.count, stride.performer)).is_sorted()
  for count in 0..=formations[2].count + 1 {
    frames = film(show, count)
    for who in 0..size {
      (seen, limit) = (hops(frames, who).sum(), quartet_limits[who % 4])
      if flagged.first_where(stride => stride.count == count and stride.performer == who)
          is some(stride) {
        // The frames cut each sharp turn by at most one hop, and a curve's bends by one more.
        cut = F64(turns(formations, who, count) + 1) / F64(frames_per_count)
        expect stride.length > limit and stride.limit == limit
        expect stride.length * (1.0 - cut) <= seen <= stride.length + 1e-9
      } else {
        expect seen <= limit + 1e-6
      }
    }
  }
}
