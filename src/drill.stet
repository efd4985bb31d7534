// The formations of a show, and where everyone is on any count. Nothing here knows the tempo.

part proofs/drill

import ./formations { Formation, check_formations, has_good_waits, is_well_formed }
import ./leg { Leg, leg_has_no_jump, leg_leads_there, step_is_bounded }
import ./order { check_step_offs, follower_never_passes, steps_off_in_order, trails }
import ./plan { is_plan, plan_legs }
import ./point { Point }
import ./problem { Problem }
import ./step { Step }
import ./units { WholeCount }
import ./waits { are_step_offs, fraction_marched, plan_step_offs }

pub type Drill {
  pub readonly formations: List<Formation>,
  // `moves[i]` has each performer's leg from formation i to the next.
  moves: List<List<Leg>>,
  // `step_offs[i]` has the count on which each performer begins that leg.
  step_offs: List<List<WholeCount>>,
}
  claim is_well_formed(@formations)
  // Each move has the legs that were planned for it.
  claim @moves.size == @formations.size - 1
  claim every i, legs in @moves { is_move(legs, @formations[i], @formations[i + 1]) }
  // Everyone steps off when their wait is over.
  claim @step_offs.size == @moves.size
  claim every i, starts in @step_offs { is_timed(starts, @formations[i], @formations[i + 1]) }
  // No follower has caught the one in front by the time that both have stepped off.
  claim every i, legs in @moves { is_orderly(legs, @step_offs[i], @formations[i + 1]) }

spec fn is_move(legs: [Leg], from: Formation, to: Formation) -> Bool {
  opaque

  is_plan(legs, from.spots, to.spots, to.routes)
    and plan_legs(from.spots, to.spots, to.routes) returns planned
    and identical(planned[..], legs)
}

spec fn is_timed(step_offs: [WholeCount], from: Formation, to: Formation) -> Bool {
  step_offs.size == to.spots.size
    and (every count in step_offs { from.count <= count < to.count })
    and are_step_offs(step_offs, to.waits, from.count)
}

spec fn is_orderly(legs: [Leg], step_offs: [WholeCount], to: Formation) -> Bool {
  opaque

  every route in to.routes { steps_off_in_order(route, legs, step_offs, to.count) }
}

pub fn Drill.new(formations: [Formation]) -> Drill fails Problem {
  claim if succeeds { identical(result.formations[..], formations) }
  claim if succeeds { has_good_waits(formations) }
  claim if is_well_formed(formations)
      and has_good_waits(formations)
      and formations.all(each => each.routes.is_empty()) {
    succeeds
  }

  check_formations(formations)

  var moves = List<List<Leg>>(), step_offs = List<List<WholeCount>>()
  for index in 1..formations.size {
    (from, to) = (formations[index - 1], formations[index])
    starts = plan_step_offs(to.waits, to.spots.size, from.count, to.count, index)
    legs = plan_legs(from.spots, to.spots, to.routes) catch fault { fail :bad_route(index, fault) }
    check_step_offs(to.routes, legs, starts, to.count) catch fault { fail :bad_route(index, fault) }
    moves.push(legs)
    step_offs.push(starts)
  }

  Drill { formations, moves, step_offs }
}

// Returns where a performer is. After the last formation, everyone stays in it.
pub fn Drill.position(self, who: Size, count: F64) -> Point {
  require count >= 0.0, who < @band_size()

  claim every formation in @formations {
    if count == F64(formation.count) { identical(result, formation.spots[who]) }
  }

  // They're on their old spot until they step off, and then on their leg of that move. After the
  // last formation they stand still.
  claim every move in 0..@moves.size {
    if F64(@formations[move].count) <= count <= F64(@step_offs[move][who]) {
      identical(result, @formations[move].spots[who])
    }
  }

  claim every move in 0..@moves.size {
    if F64(@step_offs[move][who]) < count < F64(@formations[move + 1].count) {
      who < @moves[move].size and identical(result, @moves[move][who].at(@share(move, who, count)))
    }
  }

  claim if count >= F64(@last_count()) { identical(result, @formations[@moves.size].spots[who]) }

  next = @formations.partition_point(formation => F64(formation.count) <= count)
  from = @formations[next - 1]
  if next == @formations.size { return from.spots[who] }

  start = @step_offs[next - 1][who]
  if count <= F64(start) { return from.spots[who] }
  @moves[next - 1][who].at(fraction_marched(start, @formations[next].count, count))
}

// Of the counts that a performer marches in during a move, the fraction that have gone by.
spec fn Drill.share(self, move: Int, who: Int, count: F64) -> F64 {
  share_of(@step_offs[move][who], @formations[move + 1].count, count)
}

spec fn share_of(start: WholeCount, end: WholeCount, count: F64) -> F64 {
  if count > F64(start) { (count - F64(start)) / F64(end - start) } else { 0.0 }
}

pub fn Drill.positions(self, count: F64) -> List<Point> {
  List.filled_by(@band_size(), who => @position(who, count))
}

pub fn Drill.band_size(self) -> Size { @formations[0].spots.size }

pub fn Drill.last_count(self) -> WholeCount { @formations[@formations.size - 1].count }

// Returns the step that lands on `count`. On count 0, everyone is standing.
pub fn Drill.step(self, who: Size, count: Int) -> Step {
  require 0 <= count <= @last_count(), who < @band_size()

  // A step runs from where the performer is on the count before to where they are on this one.
  claim if @is_ordinary() {
    result.is_bounded() and @is_between_positions(result, who, count)
  }

  // Until they step off, it goes nowhere.
  claim every move in 0..@moves.size {
    if @formations[move].count < count <= @step_offs[move][who] {
      every waypoint in result.waypoints { identical(waypoint.point, @formations[move].spots[who]) }
    }
  }

  // After that, it turns each corner of their leg.
  claim every move in 0..@moves.size {
    if @step_offs[move][who] < count <= @formations[move + 1].count {
      who < @moves[move].size
        and @moves[move][who].is_step(
          result.waypoints,
          @share(move, who, F64(count - 1)),
          @share(move, who, F64(count)),
        )
    }
  }

  if count == 0 { return Step.standing(@formations[0].spots[who]) }

  next = @formations.partition_point(formation => formation.count < count)
  (start, end) = (@step_offs[next - 1][who], @formations[next].count)
  if count <= start { return Step.standing(@formations[next - 1].spots[who]) }

  step = @moves[next - 1][who].step(
    fraction_marched(start, end, F64(count - 1)),
    fraction_marched(start, end, F64(count)),
  )
  prove if @is_ordinary() {
    step.is_bounded() and @is_between_positions(step, who, count)
  } by {
    step_is_marched(self, next - 1, who, count, step)
  }

  step
}

spec fn Drill.is_between_positions(self, step: Step, who: Size, count: Int) -> Bool {
  step.waypoints.size >= 2
    and (step.waypoints[0].point - @position(who, F64(max(count - 1, 0)))).is_within(0.005)
    and (step.waypoints[step.waypoints.size - 1].point - @position(who, F64(count))).is_within(
      0.005
    )
}

// No path is over a million yards long, or has over a million corners.
pub spec fn Drill.is_ordinary(self) -> Bool {
  every legs in @moves {
    every leg in legs { leg.is_ordinary() }
  }
}
