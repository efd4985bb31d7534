// Which pairs come too close, and when.

import /band { Show }
import /src/collisions { NearCollision, find_near_collisions }
import /src/drill { Drill }
import /src/route { Route }
import ./helpers/drills {
  BandSize, DrawnMove, Spot, band_of, film, frames_per_count, hops, largest_band, write_formations,
}
import ./helpers/shows { trumpets }
import ./helpers/sketch { apart, formation, point, steady }

fn counts_of(found: [NearCollision]) -> List<(Int, Int)> {
  found.map(near => (near.first_count, near.last_count))
}

test "two who are well apart on both counts collide between them" {
  drill =
    Drill.new([formation(0, [(-1.0, 0.0), (0.0, -1.0)]), formation(1, [(3.0, 0.0), (0.0, 3.0)])])
  expect find_near_collisions(drill, 0.01) == [
    NearCollision {
      performers: (0, 1),
      first_count: 1,
      last_count: 1,
      closest_count: 0.25,
      distance: 0.0,
    },
  ]
}

test "paths that cross at different times are safe" {
  drill =
    Drill.new([formation(0, [(-1.0, 0.0), (0.0, -4.0)]), formation(8, [(4.0, 0.0), (0.0, 1.0)])])
  expect find_near_collisions(drill, 1.0) == []
}

test "a corner that's turned between two counts is checked, and the shortcut isn't" {
  around = Route { leader: 0, via: [point(2.0, 2.0)], shape: each(:straight, :curved) }
  others = [(2.0, 0.0), (2.0, 2.25)]
  drill =
    Drill.new([formation(0, [(0.0, 0.0)] + others), formation(1, [(4.0, 0.0)] + others, [around])])
  [near] = find_near_collisions(drill, 0.5) else panic("there should be one")
  expect near.performers == (0, 2) and near.distance.is_near(0.25, 1e-9)
  expect near.closest_count.is_near(0.5, 1e-9)
}

test "a pair is reported once for each time that they meet, even across a formation" {
  drill = Drill.new([
    formation(0, [(0.0, 0.0), (4.0, 0.0)]),
    formation(4, [(0.0, 0.0), (0.5, 0.0)]),
    formation(8, [(0.0, 0.0), (4.0, 0.0)]),
    formation(12, [(0.0, 0.0), (0.25, 0.0)]),
  ])

  found = find_near_collisions(drill, 1.5)
  expect counts_of(found) == [(3, 6), (11, 12)]
  expect found.map(near => (near.closest_count, near.distance)) == [(4.0, 0.5), (12.0, 0.25)]
}

// Performer 0 stands on the origin, and performer 1 is on the next of these spots on each count.
fn passing(spots: [(F64, F64)]) -> List<NearCollision> {
  formations = List.filled_by(spots.size, count => formation(count, [(0.0, 0.0), spots[count]]))
  trumpets(formations).near_collisions(1.0)
}

test "meetings in two steps running are one near collision, and with a step between are two" {
  once = passing([(-3.0, 0.5), (3.0, 0.5), (-3.0, -0.5)])
  expect counts_of(once) == [(1, 2)]
  expect once.map(near => (near.closest_count, near.distance)) == [(1.5, 0.0)]

  twice = passing([(-3.0, 0.5), (3.0, 0.5), (3.0, 0.5), (-3.0, -0.5)])
  expect counts_of(twice) == [(1, 1), (3, 3)]
  expect twice.map(near => (near.closest_count, near.distance)) == [(0.5, 0.5), (2.5, 0.0)]
}

test "the opening formation is checked, even if nobody moves" {
  drill = Drill.new([formation(0, [(1.0, 1.0), (9.0, 9.0), (1.0, 1.0)])])
  expect find_near_collisions(drill, 1.0) == [
    NearCollision {
      performers: (0, 2),
      first_count: 0,
      last_count: 0,
      closest_count: 0.0,
      distance: 0.0,
    },
  ]
}

test "marching side by side at exactly the clearance is allowed" {
  drill =
    Drill.new([formation(0, [(0.1, 0.0), (1.35, 0.0)]), formation(7, [(3.4, 2.9), (4.65, 2.9)])])
  expect find_near_collisions(drill, 1.25) == []
  expect counts_of(find_near_collisions(drill, 1.251)) == [(0, 7)]
}

fn pairs_in(size: BandSize) -> List<(Size, Size)> {
  var pairs = List<(Size, Size)>()
  for second in 0..size {
    for first in 0..second { pairs.push((first, second)) }
  }

  pairs
}

test "the pairs that are flagged are those that are seen to be too close" (
  size: BandSize,
  opening: [Spot; largest_band],
  moves: [DrawnMove; 2],
  is_roomy: Bool,
) {
  clearance = if is_roomy { 2.0 } else { 0.5 }
  formations = write_formations(opening[..size], moves)
  show = Show.new(band_of(size), formations, steady)
  flagged = show.near_collisions(clearance)
  expect flagged.map(near => (near.first_count, near.performers)).is_sorted()
  for near in flagged {
    places = show.positions(near.closest_count)
    expect apart(places[near.performers.0], places[near.performers.1]).is_near(near.distance, 1e-9)
    expect near.distance < clearance
    expect F64(near.first_count - 1) <= near.closest_count <= F64(near.last_count)
  }

  for count in 0..=formations[2].count {
    frames = film(show, count)
    for (a, b) in pairs_in(size) {
      seen = frames.map(places => apart(places[a], places[b])).min() else panic("there are frames")
      covering = flagged.filter(
        near => near.performers == (a, b) and near.first_count <= count <= near.last_count
      )
      if covering is [near] {
        // Between frames, they can only get nearer by what they move in one.
        blur = (hops(frames, a).sum() + hops(frames, b).sum()) / F64(frames_per_count)
        expect near.distance - 1e-9 <= seen < clearance + blur
      } else {
        expect covering.is_empty() and seen >= clearance - 1e-6
      }
    }
  }
}
