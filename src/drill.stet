// The moves of a show, and where everyone is on any count. Nothing here knows the tempo.

part proofs/drill

import ./formations { Formation, check_formations, has_good_waits, is_well_formed }
import ./leg { leg_has_no_jump, leg_leads_there, step_is_bounded }
import ./moves { Move, share_of }
import ./order { follower_never_passes, steps_off_in_order, trails }
import ./point { Point }
import ./problem { BadWait, Problem, RouteFault }
import ./step { Step }
import ./units { WholeCount }

pub type Drill {
  // The move into each formation after the first.
  moves: List<Move>,
  // The formation that the band ends in.
  closing: Formation,
  pub readonly formations: ProofOnly<List<Formation>>,
}
  claim is_well_formed(@formations) and @moves.size == @formations.size - 1
  claim every i, move in @moves { move.joins(@formations[i], @formations[i + 1]) }
  claim identical(@closing, @formations[@moves.size])

pub fn Drill.new(formations: [Formation]) -> Drill fails Problem {
  claim if succeeds { identical(result.formations[..], formations) }
  claim if succeeds { has_good_waits(formations) }
  claim if is_well_formed(formations)
      and has_good_waits(formations)
      and formations.all(each => each.routes.is_empty()) {
    succeeds
  }

  check_formations(formations)

  var moves = List<Move>()
  for index in 1..formations.size {
    move = Move.new(formations[index - 1], formations[index]) catch refusal {
      fail match refusal {
        BadWait(wait) => :bad_wait(index, wait.performer, wait.fault)
        RouteFault(fault) => :bad_route(index, fault)
      }
    }

    moves.push(move)
  }

  Drill { moves, closing: formations[formations.size - 1], formations: proof_only(formations) }
}

// Returns where a performer is. After the last formation, everyone stays in it.
pub fn Drill.position(self, who: Size, count: F64) -> Point {
  require count >= 0.0, who < @band_size()

  claim every formation in @formations {
    if count == F64(formation.count) { identical(result, formation.spots[who]) }
  }

  // They're on their old spot until they step off, and then on their leg of that move. After the
  // last formation they stand still.
  claim every i, move in @moves {
    if F64(@formations[i].count) <= count <= F64(move.marches[who].step_off) {
      identical(result, @formations[i].spots[who])
    }
  }

  claim every move in @moves {
    if F64(move.marches[who].step_off) < count < F64(move.end) {
      identical(result, move.marches[who].leg.at(move.share(who, count)))
    }
  }

  claim if count >= F64(@last_count()) { identical(result, @formations[@moves.size].spots[who]) }

  finished = @moves.partition_point(move => F64(move.end) <= count)
  if finished == @moves.size { return @closing.spots[who] }
  @moves[finished].position(who, count)
}

pub fn Drill.positions(self, count: F64) -> List<Point> {
  List.filled_by(@band_size(), who => @position(who, count))
}

pub fn Drill.band_size(self) -> Size { @closing.spots.size }

pub fn Drill.last_count(self) -> WholeCount { @closing.count }

// Returns the step that lands on `count`. On count 0, everyone is standing.
pub fn Drill.step(self, who: Size, count: Int) -> Step {
  require 0 <= count <= @last_count(), who < @band_size()

  // A step runs from where the performer is on the count before to where they are on this one.
  claim if @is_ordinary() {
    result.is_bounded() and @is_between_positions(result, who, count)
  }

  // Until they step off, it goes nowhere.
  claim every i, move in @moves {
    if @formations[i].count < count <= move.marches[who].step_off {
      every waypoint in result.waypoints { identical(waypoint.point, @formations[i].spots[who]) }
    }
  }

  // After that, it turns each corner of their leg.
  claim every move in @moves {
    march = move.marches[who]
    if march.step_off < count <= move.end {
      march.leg.is_step(
        result.waypoints,
        move.share(who, F64(count - 1)),
        move.share(who, F64(count)),
      )
    }
  }

  if count == 0 { return Step.standing(@position(who, 0.0)) }

  index = @moves.partition_point(move => move.end < count)
  step = @moves[index].step(who, count)
  prove if @is_ordinary() {
    step.is_bounded() and @is_between_positions(step, who, count)
  } by {
    if count > @moves[index].marches[who].step_off {
      step_is_marched(self, index, who, count, step)
    }
  }

  step
}

spec fn Drill.is_between_positions(self, step: Step, who: Size, count: Int) -> Bool {
  step.waypoints.size >= 2
    and (step.waypoints[0].point - @position(who, F64(max(count - 1, 0)))).is_within(0.005)
    and (step.waypoints[step.waypoints.size - 1].point - @position(who, F64(count))).is_within(
      0.005
    )
}

// No path is over a million yards long, or has over a million corners.
pub spec fn Drill.is_ordinary(self) -> Bool {
  every move in @moves { move.is_ordinary() }
}
