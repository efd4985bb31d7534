// One performer's movement during one count.

import ./point { Point }

// Where a performer is when `time` of the count has gone by, from 0 to 1.
pub data Waypoint { time: F64, point: Point }

// The waypoints are in order, from time 0 to time 1. Between two of them, the performer moves in a
// straight line at an even pace.
pub data Step { waypoints: List<Waypoint> }

pub fn Step.standing(point: Point) -> Step {
  Step { waypoints: [Waypoint { time: 0.0, point }, Waypoint { time: 1.0, point }] }
}

// Returns the distance that's marched, which around a corner is more than from foot to foot.
pub fn Step.length(self) -> F64 {
  var length = 0.0
  for index in 1..@waypoints.size {
    length += @waypoints[index - 1].point.distance_to(@waypoints[index].point)
  }

  length
}
