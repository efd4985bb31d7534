// How the band marches straight between formations, and which formations are refused.

import /band { Show }
import /src/drill { Drill }
import /src/formations { Formation }
import /src/point as field { Point }
import ./helpers/sketch { formation, player, point, points, steady }

test "everyone marches straight and evenly, and stays in the last formation" {
  drill = Drill.new([
    formation(0, [(0.0, 0.0), (3.0, 3.0)]),
    formation(8, [(5.0, 0.0), (3.0, 3.0)]),
    formation(12, [(5.0, 2.0), (1.0, 1.0)]),
  ])

  expect drill.positions(0.0) == points([(0.0, 0.0), (3.0, 3.0)])
  expect drill.positions(0.5) == points([(0.3125, 0.0), (3.0, 3.0)])
  expect drill.positions(8.0) == points([(5.0, 0.0), (3.0, 3.0)])
  expect drill.positions(11.0) == points([(5.0, 1.5), (1.5, 1.5)])
  expect drill.positions(each(12.0, 12.5, 1e6)) == points([(5.0, 2.0), (1.0, 1.0)])
}

test "formations that are missing, out of order or incomplete are refused" {
  one = [(0.0, 0.0)]
  expect Drill.new([]) fails :no_opening_formation
  expect Drill.new([formation(1, one)]) fails :no_opening_formation
  expect Drill.new([
    formation(0, one),
    formation(8, one),
    formation(each(4, 8), one),
  ]) fails :formation_out_of_order(2)

  expect Drill.new([formation(0, one), formation(8, [])]) fails :wrong_number_of_spots(1)
}

test "a spot that isn't a usable number is refused" {
  bad = each(F64.nan(), F64.infinity(), -10_000.5)
  spots: List<Point> = [point(10_000.0, -10_000.0), each(point(bad, 0.0), point(0.0, bad))]
  expect Drill.new([Formation { count: 0, spots }]) fails :spot_out_of_range(0, 1)
}

test "a show needs as many performers as spots" {
  opening = formation(0, [(0.0, 0.0), (2.0, 0.0)])
  expect Show.new([player(:flute)], [opening], steady) fails :wrong_band_size(1, 2)
}
