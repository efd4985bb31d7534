// Finds the performers who come too close to each other, on counts or between them.

import ./drill { Drill }
import ./point { Point }
import ./step { Step }
import ./units { rounding }

// The least distance that's allowed between two performers' centers, in yards.
pub type Clearance = F64 where 0.01 <= it <= 10_000.0

// Two performers are too close during each of the steps that land on `first_count` to `last_count`.
pub data NearCollision {
  // The lower index is first.
  performers: (Size, Size),
  first_count: Int,
  last_count: Int,
  // When they're nearest, which may be between two counts.
  closest_count: F64,
  // How far apart they then are, in yards.
  distance: F64,
}

// Returns them in order of their first counts, and then of their performers.
pub fn find_near_collisions(drill: Drill, clearance: Clearance) -> List<NearCollision> {
  var found = List<NearCollision>(), latest_of = Map<(Size, Size), Size>()
  for count in 0..drill.last_count() + 1 {
    for near in near_collisions_on(drill, count, clearance) {
      if latest_of.get(near.performers) is some(index) and found[index].last_count == count - 1 {
        found[index].continue_with(near)
      } else {
        latest_of[near.performers] = found.size
        found.push(near)
      }
    }
  }

  found
}

fn NearCollision.continue_with(edit self, later: NearCollision) {
  @last_count = later.last_count
  if later.distance < @distance {
    (@closest_count, @distance) = (later.closest_count, later.distance)
  }
}

// Returns the near collisions during the step that lands on `count`, in order of their performers.
fn near_collisions_on(drill: Drill, count: Int, clearance: Clearance) -> List<NearCollision> {
  steps = List.filled_by(drill.band_size(), who => drill.step(who, count))
  var found = List<NearCollision>()
  for (first, second) in pairs_within_reach(steps, clearance) {
    approach = steps[first].closest_approach(steps[second])
    if is_too_close(approach.distance, clearance) {
      found.push(NearCollision {
        performers: (first, second),
        first_count: count,
        last_count: count,
        closest_count: F64(max(count - 1, 0)) + approach.time,
        distance: approach.distance,
      })
    }
  }

  found.sorted_by(near => near.performers)
}

// An interval that's written to be exactly the clearance is allowed, however it's rounded.
fn is_too_close(distance: F64, clearance: Clearance) -> Bool { distance < clearance - rounding }

// The rectangle that a performer stays inside during a step.
type Bounds { who: Size, low: Point, high: Point }

fn Bounds.new(who: Size, step: Step) -> Bounds {
  var low = step.waypoints[0].point, high = low
  for waypoint in step.waypoints[1..] {
    low = Point { x: min(low.x, waypoint.point.x), y: min(low.y, waypoint.point.y) }
    high = Point { x: max(high.x, waypoint.point.x), y: max(high.y, waypoint.point.y) }
  }

  Bounds { who, low, high }
}

// Returns the pairs whose rectangles come within `clearance`, with the lower index first. It sweeps
// across the field, so that most pairs are never looked at.
fn pairs_within_reach(steps: [Step], clearance: Clearance) -> List<(Size, Size)> {
  sweep =
    List.filled_by(steps.size, who => Bounds.new(who, steps[who])).sorted_by(each => each.low.x)
  var pairs = List<(Size, Size)>()
  for index, left in sweep {
    for right in sweep[index + 1..] {
      if right.low.x > left.high.x + clearance { break }
      if right.low.y <= left.high.y + clearance and left.low.y <= right.high.y + clearance {
        pairs.push((min(left.who, right.who), max(left.who, right.who)))
      }
    }
  }

  pairs
}
