// One performer's movement during one count.

import ./point { Point }

// Where a performer is when `time` of the count has gone by, from 0 to 1.
pub data Waypoint { time: F64, point: Point }

// The waypoints are in order, from time 0 to time 1. Between two of them, the performer moves in a
// straight line at an even pace.
pub data Step { waypoints: List<Waypoint> }

pub spec fn Step.is_bounded(self) -> Bool {
  every waypoint in @waypoints { waypoint.point.is_within(1e6) }
}

pub fn Step.standing(point: Point) -> Step {
  Step { waypoints: [Waypoint { time: 0.0, point }, Waypoint { time: 1.0, point }] }
}

// Returns the distance that's marched, which around a corner is more than from foot to foot.
pub fn Step.length(self) -> F64 {
  claim identical(result, yards_through(@waypoints))

  var length = 0.0
  for index in 1..@waypoints.size {
    length += @waypoints[index - 1].point.distance_to(@waypoints[index].point)
  }

  length
}

// This is kept apart from `length` and `distance_to`, so that a slip in either breaks the proof.
pub spec fn yards_through(waypoints: [Waypoint]) -> F64 {
  last = waypoints.size - 1
  if last < 1 { return 0.0 }
  (from, to) = (waypoints[last - 1].point, waypoints[last].point)
  (across, down) = (to.x - from.x, to.y - from.y)
  yards_through(waypoints[..last]) + (across * across + down * down).sqrt()
}

// When two performers are nearest during a count, and how far apart they then are.
pub data Approach { time: F64, distance: F64 }

// Solves for the nearest moment, since samples could miss two performers who cross quickly. Until
// either of them turns, the gap between them changes along a straight line.
pub fn Step.closest_approach(self, other: Step) -> Approach {
  origin = Point { x: 0.0, y: 0.0 }
  var mine = 1, theirs = 1, time = 0.0, gap = other.waypoints[0].point - @waypoints[0].point
  var closest = Approach { time, distance: gap.length() }
  while mine < @waypoints.size and theirs < other.waypoints.size {
    turn = min(@waypoints[mine].time, other.waypoints[theirs].time)
    gap_at_turn = other.point_before(theirs, turn) - @point_before(mine, turn)
    fraction = origin.nearest_fraction(gap, gap_at_turn)
    distance = gap.toward(gap_at_turn, fraction).length()
    if distance < closest.distance {
      closest = Approach { time: time + (turn - time) * fraction, distance }
    }

    if @waypoints[mine].time == turn { mine += 1 } else { theirs += 1 }
    (time, gap) = (turn, gap_at_turn)
  }

  closest
}

// Returns where the performer is at a time on the way to the waypoint at `index`.
fn Step.point_before(self, index: Int, time: F64) -> Point {
  (from, to) = (@waypoints[index - 1], @waypoints[index])
  if time == to.time { return to.point }
  from.point.toward(to.point, (time - from.time) / (to.time - from.time))
}
