import ./route { Route }
import ../tests/helpers/sketch { formation, point }

fn counts_of(found: [NearCollision]) -> List<(Int, Int)> {
  found.map(near => (near.first_count, near.last_count))
}

test "two who are well apart on both counts collide between them" {
  drill =
    Drill.new([formation(0, [(-1.0, 0.0), (0.0, -1.0)]), formation(1, [(3.0, 0.0), (0.0, 3.0)])])
  expect find_near_collisions(drill, 0.01) == [
    NearCollision {
      performers: (0, 1),
      first_count: 1,
      last_count: 1,
      closest_count: 0.25,
      distance: 0.0,
    },
  ]
}

test "paths that cross at different times are safe" {
  drill =
    Drill.new([formation(0, [(-1.0, 0.0), (0.0, -4.0)]), formation(8, [(4.0, 0.0), (0.0, 1.0)])])
  expect find_near_collisions(drill, 1.0) == []
}

test "a corner that's turned between two counts is checked, and the shortcut isn't" {
  around = Route { leader: 0, via: [point(2.0, 2.0)], shape: each(:straight, :curved) }
  others = [(2.0, 0.0), (2.0, 2.25)]
  drill =
    Drill.new([formation(0, [(0.0, 0.0)] + others), formation(1, [(4.0, 0.0)] + others, [around])])
  [near] = find_near_collisions(drill, 0.5) else panic("there should be one")
  expect near.performers == (0, 2) and near.distance.is_near(0.25, 1e-9)
  expect near.closest_count.is_near(0.5, 1e-9)
}

test "a pair is reported once for each time that they meet, even across a formation" {
  drill = Drill.new([
    formation(0, [(0.0, 0.0), (4.0, 0.0)]),
    formation(4, [(0.0, 0.0), (0.5, 0.0)]),
    formation(8, [(0.0, 0.0), (4.0, 0.0)]),
    formation(12, [(0.0, 0.0), (0.25, 0.0)]),
  ])

  found = find_near_collisions(drill, 1.5)
  expect counts_of(found) == [(3, 6), (11, 12)]
  expect found.map(near => (near.closest_count, near.distance)) == [(4.0, 0.5), (12.0, 0.25)]
}

test "the opening formation is checked, even if nobody moves" {
  drill = Drill.new([formation(0, [(1.0, 1.0), (9.0, 9.0), (1.0, 1.0)])])
  expect find_near_collisions(drill, 1.0) == [
    NearCollision {
      performers: (0, 2),
      first_count: 0,
      last_count: 0,
      closest_count: 0.0,
      distance: 0.0,
    },
  ]
}

test "marching side by side at exactly the clearance is allowed" {
  drill =
    Drill.new([formation(0, [(0.1, 0.0), (1.35, 0.0)]), formation(7, [(3.4, 2.9), (4.65, 2.9)])])
  expect find_near_collisions(drill, 1.25) == []
  expect counts_of(find_near_collisions(drill, 1.251)) == [(0, 7)]
}
