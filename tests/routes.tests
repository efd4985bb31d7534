// How one performer takes a route, and which routes are refused for whom or what they name.

import /src/drill { Drill }
import /src/plan { plan_legs }
import /src/route { Route }
import ./helpers/sketch { formation, is_near, lined_up, point, points }

test "a route with a corner is marched at an even pace, while the others go straight" {
  flank = Route { leader: 1, via: [point(3.0, 0.0)], shape: :straight }
  drill = Drill.new([
    formation(0, [(0.0, 0.0), (0.0, 0.0)]),
    formation(4, [(3.0, 1.0), (3.0, 1.0)], [flank]),
  ])

  expect drill.positions(2.0) == points([(1.5, 0.5), (2.0, 0.0)])
  expect drill.positions(3.5) == points([(2.625, 0.875), (3.0, 0.5)])
}

test "a curved route is marched at an even pace" {
  arch = Route { leader: 0, via: [point(5.0, 4.0)], shape: :curved }
  drill = Drill.new([formation(0, [(0.0, 0.0)]), formation(16, [(10.0, 0.0)], [arch])])
  expect is_near(drill.positions(8.0)[0], point(5.0, 4.0))

  // The curve is the parabola y = 4 - 0.16 (x - 5)², which is 13.337 yards long.
  for count in 0..16 {
    (here, next) = (drill.positions(F64(count))[0], drill.positions(F64(count + 1))[0])
    expect here.y.is_near(4.0 - 0.16 * (here.x - 5.0).powi(2), 0.005)
    expect here.distance_to(next).is_near(13.337 / 16.0, 0.005)
  }
}

test "a route that can't be taken is refused" {
  one = [(0.0, 0.0)]
  plain = Route { leader: 0, via: [], shape: :curved }
  opening = formation(0, one)
  expect Drill.new([formation(0, one, [plain])]) fails :route_into_opening
  expect Drill.new([opening, formation(4, one, [plain, plain])]) fails :bad_route(
    1,
    :routed_twice(0),
  )
  expect Drill.new([opening, formation(4, one, [Route { ..plain, leader: 1 }])]) fails :bad_route(
    1,
    :unknown_performer(1),
  )

  expect Drill.new([
    opening,
    formation(4, one, [Route { ..plain, via: [point(F64.nan(), 0.0)] }]),
  ]) fails :bad_route(1, :point_out_of_range(0))
}

test "followers have to be in the band, and in one route each" {
  plain = Route { leader: 0, via: [], shape: :straight }
  expect plan_legs(lined_up, lined_up, [
    Route { ..plain, followers: [3] },
  ]) fails :unknown_performer(3)
  expect plan_legs(lined_up, lined_up, [Route { ..plain, followers: [1, 0] }]) fails :routed_twice(
    0
  )
  expect plan_legs(lined_up, lined_up, [
    Route { ..plain, followers: [1] },
    Route { ..plain, leader: 1 },
  ]) fails :routed_twice(1)
}
