// Shows that the sweep leaves out only pairs who have a lane between them, and that joining the
// counts of a near collision loses none of them.

part of collisions

spec fn has_everyone_once(sweep: [Bounds]) -> Bool {
  (every bounds in sweep { bounds.who < sweep.size })
    and (every who in 0..sweep.size {
      any bounds in sweep { bounds.who == who }
    })
    and every j in 0..sweep.size {
      every i in 0..j { sweep[i].who != sweep[j].who }
    }
}

spec fn is_left_to_right(sweep: [Bounds]) -> Bool {
  (every bounds in sweep { bounds.low.is_within(1e6) and bounds.high.is_within(1e6) })
    and every j in 0..sweep.size {
      every i in 0..j { sweep[i].low.x <= sweep[j].low.x }
    }
}

spec fn is_sweep(sweep: [Bounds], steps: [Step]) -> Bool {
  is_left_to_right(sweep)
    and every bounds in sweep { bounds.who < steps.size and bounds.holds(steps[bounds.who]) }
}

spec fn are_apart(left: Bounds, right: Bounds, clearance: F64) -> Bool {
  right.low.x > left.high.x + clearance
    or right.low.y > left.high.y + clearance
    or left.low.y > right.high.y + clearance
}

spec fn is_settled(left: Bounds, right: Bounds, clearance: F64, pairs: [(Size, Size)]) -> Bool {
  are_apart(left, right, clearance)
    or pairs.has((min(left.who, right.who), max(left.who, right.who)))
}

proof fn sweep_drops_nobody(
  steps: [Step],
  sweep: [Bounds],
  clearance: Clearance,
  pairs: [(Size, Size)],
) {
  require sweep.size == steps.size, has_everyone_once(sweep), is_sweep(sweep, steps)
  require every i in 0..sweep.size {
    every j in i + 1..sweep.size { is_settled(sweep[i], sweep[j], clearance, pairs) }
  }

  claim every second in 0..steps.size {
    every first in 0..second {
      pairs.has((first, second)) or has_lane(steps[first], steps[second], clearance)
    }
  }

  prove every left in sweep {
    every right in sweep {
      if are_apart(left, right, clearance) {
        has_lane(steps[left.who], steps[right.who], clearance)
          and has_lane(steps[right.who], steps[left.who], clearance)
      }
    }
  } by {
    lane_between(left, right, steps[left.who], steps[right.who], clearance)
  }
}

proof fn lane_between(left: Bounds, right: Bounds, a: Step, b: Step, clearance: Clearance) {
  require left.holds(a), right.holds(b), are_apart(left, right, clearance)

  claim has_lane(a, b, clearance) and has_lane(b, a, clearance)

  prove every each in a.waypoints {
    each.point.x + clearance <= left.high.x + clearance
      and each.point.y + clearance <= left.high.y + clearance
  }

  prove every each in b.waypoints { each.point.y + clearance <= right.high.y + clearance }
}

spec fn is_on(count: Int, near: NearCollision, drill: Drill, clearance: F64) -> Bool {
  near.first_count == count
    and near.last_count == count
    and comes_too_close(drill, near.performers, count, clearance)
}

spec fn is_index(latest_of: Map<(Size, Size), Size>, found: [NearCollision]) -> Bool {
  every pair, index in latest_of { index < found.size and found[index].performers == pair }
}

spec fn extends(now: [NearCollision], before: [NearCollision]) -> Bool {
  before.size <= now.size and every i, was in before {
    now[i].performers == was.performers
      and now[i].first_count == was.first_count
      and now[i].last_count >= was.last_count
  }
}

// Each entry is as it was, or has gone on to `near`'s count, or is `near` itself.
spec fn only_adds(before: [NearCollision], now: [NearCollision], near: NearCollision) -> Bool {
  every i, entry in now {
    if i >= before.size {
      identical(entry, near)
    } else if entry.last_count != before[i].last_count {
      entry.performers == near.performers
        and entry.last_count == near.last_count
        and near.last_count == before[i].last_count + 1
    } else {
      true
    }
  }
}
