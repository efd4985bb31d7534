// Drills that are exactly at a limit of a route, in different places on the field.

import /band { Show }
import /src/drill { Formation }
import /src/point as field { Point }
import /src/route { Route }
import /src/sketch { is_near, player, point, points }
import /src/units { WholeCount }
import ./rehearsal { steady }

const pair = Route { leader: 0, followers: [1], via: [], shape: :straight }

fn one_move(from: [Point], to: [Point], route: Route, counts: WholeCount) -> Show {
  formations = [
    Formation { count: 0, spots: from },
    Formation { count: counts, spots: to, routes: [route] },
  ]
  Show.new(List.filled(from.size, player(:trumpet)), formations, steady)
}

fn yards(thousandths: Int) -> F64 { F64(thousandths) / 1000.0 }

// In thousandths of a yard, the turn is at x = `corner` and the follower's spot is `short` of it.
fn hairpin(corner: Int, short: Int) -> Show {
  from = points([(yards(corner - 5000), 0.0), (yards(corner - 7500), 0.0)])
  to = points([(yards(corner - 2500), 0.5), (yards(corner - short), 0.0)])
  one_move(from, to, Route { ..pair, via: [point(yards(corner), 0.0)] }, 8)
}

test "a follower whose spot is exactly a step before a hairpin stops there" {
  for tenths in -500..=500 {
    show = hairpin(100 * tenths, 625)
    expect show.long_strides() == []
    expect is_near(show.positions(4.0)[1], point(4.2375 + F64(tenths - 83) / 10.0, 0.0))
  }
}

test "a follower whose spot is over a step before a hairpin goes around it" {
  expect hairpin(8300, 626).long_strides().map(stride => stride.performer)
    == List.filled(8, Size(1))
}
