// Finds the performers who come too close to each other, on counts or between them.

part proofs/collisions

import ./allowances { rounding }
import ./drill { Drill }
import ./point { Point }
import ./step { Step }

// The least distance that's allowed between two performers' centers, in yards.
pub type Clearance = F64 where 0.01 <= it <= 10_000.0

// Two performers are too close during each of the steps that land on `first_count` to `last_count`.
pub data NearCollision {
  // The lower index is first.
  performers: (Size, Size),
  first_count: Int,
  last_count: Int,
  // When they're nearest, which may be between two counts.
  closest_count: F64,
  // How far apart they then are, in yards.
  distance: F64,
}

// Returns them in order of their first counts, and then of their performers.
pub fn find_near_collisions(drill: Drill, clearance: Clearance) -> List<NearCollision> {
  claim if drill.is_ordinary() {
    every count in 0..drill.last_count() + 1 { lists_all(result, drill, count, clearance) }
  }

  claim every near in result { is_real_collision(near, drill, clearance) }

  var found = List<NearCollision>(), latest_of = Map<(Size, Size), Size>()
  for count in 0..drill.last_count() + 1 {
    invariant is_index(latest_of, found)
    invariant every near in found { is_real_collision(near, drill, clearance) }

    spec before = found
    on_count = near_collisions_on(drill, count, clearance)
    for done, near in on_count {
      invariant is_index(latest_of, found) and extends(found, before)
      invariant every i in 0..done { is_listed(found, on_count[i].performers, count) }

      record(near, edit found, edit latest_of)
    }
  }

  found
}

// Adds one count's near collision, as part of that pair's latest if it goes on from there.
fn record(
  near: NearCollision,
  edit found: List<NearCollision>,
  edit latest_of: Map<(Size, Size), Size>,
) {
  proved require is_index(latest_of, found) and near.first_count == near.last_count
  proved require every each in found { each.first_count <= each.last_count }

  claim is_index(latest_of, found) and extends(found, old found)
  claim is_listed(found, near.performers, near.last_count) and only_adds(old found, found, near)

  if latest_of.get(near.performers) is some(index)
      and found[index].last_count == near.first_count - 1 {
    found[index].continue_with(near)
  } else {
    latest_of[near.performers] = found.size
    found.push(near)
  }
}

// During the step that lands on `count`, the pair's nearest moment is inside the clearance.
spec fn comes_too_close(drill: Drill, pair: (Size, Size), count: Int, clearance: F64) -> Bool {
  opaque

  pair.0 < pair.1 < drill.band_size()
    and 0 <= count <= drill.last_count()
    and drill.step(pair.0, count).closest_approach(drill.step(pair.1, count)).distance
      < clearance - 1e-6
}

spec fn keeps_a_lane(drill: Drill, pair: (Size, Size), count: Int, clearance: F64) -> Bool {
  opaque

  pair.0 < pair.1 < drill.band_size()
    and 0 <= count <= drill.last_count()
    and has_lane(drill.step(pair.0, count), drill.step(pair.1, count), clearance)
}

// Every pair who come too close on this count are listed, unless a lane runs between them.
pub spec fn lists_all(found: [NearCollision], drill: Drill, count: Int, clearance: F64) -> Bool {
  every pair: (Size, Size) {
    if comes_too_close(drill, pair, count, clearance) {
      is_listed(found, pair, count) or keeps_a_lane(drill, pair, count, clearance)
    }
  }
}

spec fn is_listed(found: [NearCollision], pair: (Size, Size), count: Int) -> Bool {
  any near in found {
    near.performers == pair and near.first_count <= count <= near.last_count
  }
}

// The pair come too close on each one of its counts.
pub spec fn is_real_collision(near: NearCollision, drill: Drill, clearance: F64) -> Bool {
  near.first_count <= near.last_count and every count in near.first_count..near.last_count + 1 {
    comes_too_close(drill, near.performers, count, clearance)
  }
}

fn NearCollision.continue_with(edit self, later: NearCollision) {
  @last_count = later.last_count
  if later.distance < @distance {
    (@closest_count, @distance) = (later.closest_count, later.distance)
  }
}

// Returns the near collisions during the step that lands on `count`, in order of their performers.
fn near_collisions_on(drill: Drill, count: Int, clearance: Clearance) -> List<NearCollision> {
  require 0 <= count <= drill.last_count()

  claim if drill.is_ordinary() { lists_all(result, drill, count, clearance) }
  claim every near in result { is_on(count, near, drill, clearance) }

  steps = List.filled_by(drill.band_size(), who => drill.step(who, count))
  prove if drill.is_ordinary() {
    every step in steps { step.is_bounded() }
  }

  pairs = pairs_within_reach(steps, clearance)
  var found = List<NearCollision>()
  for done, (first, second) in pairs {
    invariant every i in 0..done {
      if comes_too_close(drill, pairs[i], count, clearance) { is_listed(found, pairs[i], count) }
    }

    approach = steps[first].closest_approach(steps[second])
    prove comes_too_close(drill, (first, second), count, clearance)
      == is_too_close(approach.distance, clearance)
    if is_too_close(approach.distance, clearance) {
      found.push(NearCollision {
        performers: (first, second),
        first_count: count,
        last_count: count,
        closest_count: F64(max(count - 1, 0)) + approach.time,
        distance: approach.distance,
      })
    }
  }

  prove every pair: (Size, Size) {
    if drill.is_ordinary() and comes_too_close(drill, pair, count, clearance) {
      is_listed(found, pair, count) or keeps_a_lane(drill, pair, count, clearance)
    }
  } by {
    prove pair.0 < pair.1 < steps.size
    prove pairs.has(pair) or has_lane(steps[pair.0], steps[pair.1], clearance)
  }

  found.sorted_by(near => near.performers)
}

// An interval that's written to be exactly the clearance is allowed, however it's rounded.
fn is_too_close(distance: F64, clearance: Clearance) -> Bool { distance < clearance - rounding }

// The rectangle that a performer stays inside during a step.
type Bounds { who: Size, low: Point, high: Point }

fn Bounds.new(who: Size, step: Step) -> Bounds {
  claim result.who == who and if step.is_bounded() { result.holds(step) }

  var low = step.waypoints[0].point, high = low
  for done, waypoint in step.waypoints[1..] {
    invariant if step.is_bounded() {
      low.is_within(1e6)
        and high.is_within(1e6)
        and every i in 0..done + 1 { is_inside(step.waypoints[i].point, low, high) }
    }

    low = Point { x: min(low.x, waypoint.point.x), y: min(low.y, waypoint.point.y) }
    high = Point { x: max(high.x, waypoint.point.x), y: max(high.y, waypoint.point.y) }
  }

  Bounds { who, low, high }
}

spec fn Bounds.holds(self, step: Step) -> Bool {
  @low.is_within(1e6)
    and @high.is_within(1e6)
    and every waypoint in step.waypoints { is_inside(waypoint.point, @low, @high) }
}

spec fn is_inside(point: Point, low: Point, high: Point) -> Bool {
  low.x <= point.x <= high.x and low.y <= point.y <= high.y
}

// A lane that's wider than `clearance` runs between the two steps, along one of the axes.
spec fn has_lane(a: Step, b: Step, clearance: F64) -> Bool {
  opaque

  is_beyond(a, b, clearance) or is_beyond(b, a, clearance)
}

spec fn is_beyond(near: Step, far: Step, clearance: F64) -> Bool {
  (every a in near.waypoints {
    every b in far.waypoints { b.point.x > a.point.x + clearance }
  })
    or every a in near.waypoints {
      every b in far.waypoints { b.point.y > a.point.y + clearance }
    }
}

// Returns the pairs whose rectangles come within `clearance`, with the lower index first. It sweeps
// across the field, so that most pairs are never looked at.
fn pairs_within_reach(steps: [Step], clearance: Clearance) -> List<(Size, Size)> {
  claim every pair in result { pair.0 < pair.1 < steps.size }
  claim if every step in steps { step.is_bounded() } {
    every second in 0..steps.size {
      every first in 0..second {
        result.has((first, second)) or has_lane(steps[first], steps[second], clearance)
      }
    }
  }

  sweep = left_to_right(steps)
  var pairs = List<(Size, Size)>()
  for index in 0..sweep.size {
    // Each rectangle that's been passed is paired with, or apart from, every one after it.
    invariant if is_sweep(sweep, steps) {
      every i in 0..index {
        every j in i + 1..sweep.size { is_settled(sweep[i], sweep[j], clearance, pairs) }
      }
    }

    add_pairs(edit pairs, sweep, index, clearance)
  }

  prove if every step in steps { step.is_bounded() } {
    every second in 0..steps.size {
      every first in 0..second {
        pairs.has((first, second)) or has_lane(steps[first], steps[second], clearance)
      }
    }
  } by {
    sweep_drops_nobody(steps, sweep, clearance, pairs)
  }

  pairs
}

fn left_to_right(steps: [Step]) -> List<Bounds> {
  claim result.size == steps.size and has_everyone_once(result)
  claim if every step in steps { step.is_bounded() } { is_sweep(result, steps) }

  List.filled_by(steps.size, who => Bounds.new(who, steps[who])).sorted_by(each => each.low.x)
}

// Adds the pairs that the rectangle at `index` makes with those after it.
fn add_pairs(edit pairs: List<(Size, Size)>, sweep: [Bounds], index: Size, clearance: Clearance) {
  proved require index < sweep.size and has_everyone_once(sweep)

  claim every pair in old pairs { pairs.has(pair) }
  claim every pair in pairs { (old pairs).has(pair) or pair.0 < pair.1 < sweep.size }
  claim if is_left_to_right(sweep) {
    every j in index + 1..sweep.size { is_settled(sweep[index], sweep[j], clearance, pairs) }
  }

  left = sweep[index]
  for done, right in sweep[index + 1..] {
    invariant if is_left_to_right(sweep) {
      every j in index + 1..index + 1 + done { is_settled(left, sweep[j], clearance, pairs) }
    }

    if right.low.x > left.high.x + clearance { break }
    if right.low.y <= left.high.y + clearance and left.low.y <= right.high.y + clearance {
      pairs.push((min(left.who, right.who), max(left.who, right.who)))
    }
  }
}
