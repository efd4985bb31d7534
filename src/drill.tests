import ../tests/helpers/sketch { formation, is_near, point, points }

test "everyone marches straight and evenly, and stays in the last formation" {
  drill = Drill.new([
    formation(0, [(0.0, 0.0), (3.0, 3.0)]),
    formation(8, [(5.0, 0.0), (3.0, 3.0)]),
    formation(12, [(5.0, 2.0), (1.0, 1.0)]),
  ])

  expect drill.positions(0.0) == points([(0.0, 0.0), (3.0, 3.0)])
  expect drill.positions(0.5) == points([(0.3125, 0.0), (3.0, 3.0)])
  expect drill.positions(8.0) == points([(5.0, 0.0), (3.0, 3.0)])
  expect drill.positions(11.0) == points([(5.0, 1.5), (1.5, 1.5)])
  expect drill.positions(each(12.0, 12.5, 1e6)) == points([(5.0, 2.0), (1.0, 1.0)])
}

test "formations that are missing, out of order or incomplete are refused" {
  one = [(0.0, 0.0)]
  expect Drill.new([]) fails :no_opening_formation
  expect Drill.new([formation(1, one)]) fails :no_opening_formation
  expect Drill.new([
    formation(0, one),
    formation(8, one),
    formation(each(4, 8), one),
  ]) fails :formation_out_of_order(2)

  expect Drill.new([formation(0, one), formation(8, [])]) fails :wrong_number_of_spots(1)
}

test "a spot that isn't a usable number is refused" {
  bad = each(F64.nan(), F64.infinity(), -10_000.5)
  spots: List<Point> = [point(10_000.0, -10_000.0), each(point(bad, 0.0), point(0.0, bad))]
  expect Drill.new([Formation { count: 0, spots }]) fails :spot_out_of_range(0, 1)
}

test "a route with a corner is marched at an even pace, while the others go straight" {
  flank = Route { leader: 1, via: [point(3.0, 0.0)], shape: :straight }
  drill = Drill.new([
    formation(0, [(0.0, 0.0), (0.0, 0.0)]),
    formation(4, [(3.0, 1.0), (3.0, 1.0)], [flank]),
  ])

  expect drill.positions(2.0) == points([(1.5, 0.5), (2.0, 0.0)])
  expect drill.positions(3.5) == points([(2.625, 0.875), (3.0, 0.5)])
}

test "a curved route is marched at an even pace" {
  arch = Route { leader: 0, via: [point(5.0, 4.0)], shape: :curved }
  drill = Drill.new([formation(0, [(0.0, 0.0)]), formation(16, [(10.0, 0.0)], [arch])])
  expect is_near(drill.positions(8.0)[0], point(5.0, 4.0))

  // The curve is the parabola y = 4 - 0.16 (x - 5)², which is 13.337 yards long.
  for count in 0..16 {
    (here, next) = (drill.positions(F64(count))[0], drill.positions(F64(count + 1))[0])
    expect here.y.is_near(4.0 - 0.16 * (here.x - 5.0).powi(2), 0.005)
    expect here.distance_to(next).is_near(13.337 / 16.0, 0.005)
  }
}

test "a route that can't be taken is refused" {
  one = [(0.0, 0.0)]
  plain = Route { leader: 0, via: [], shape: :curved }
  opening = formation(0, one)
  expect Drill.new([formation(0, one, [plain])]) fails :route_into_opening
  expect Drill.new([opening, formation(4, one, [plain, plain])]) fails :bad_route(
    1,
    :routed_twice(0),
  )
  expect Drill.new([opening, formation(4, one, [Route { ..plain, leader: 1 }])]) fails :bad_route(
    1,
    :unknown_performer(1),
  )

  expect Drill.new([
    opening,
    formation(4, one, [Route { ..plain, via: [point(F64.nan(), 0.0)] }]),
  ]) fails :bad_route(1, :point_out_of_range(0))
}
