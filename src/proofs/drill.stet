// Shows that the march leads to each spot, which `position` alone could just jump to, and that
// followers keep their order on the way.

part of drill

// Between any two times in a move, a performer covers no more of their yards than of the counts
// that they march in, to within 0.02 on each axis. Either time may be during their wait or on a
// formation's own count, when they're on their spot.
pub proof fn march_has_no_jump(drill: Drill, index: Size, who: Size, a: F64, b: F64) {
  require index < drill.moves.size, who < drill.band_size()
  require drill.moves[index].is_ordinary()
  require F64(drill.formations[index].count) <= a <= b <= F64(drill.formations[index + 1].count)

  spec move = drill.moves[index]
  claim who < move.marches.size
    and (drill.position(who, b) - drill.position(who, a)).is_within(
      move.marches[who].leg.yards() * (move.share(who, b) - move.share(who, a)).abs() + 0.02
    )

  is_on_leg(drill, index, who, a)
  is_on_leg(drill, index, who, b)
  (leg, f, g) = (move.marches[who].leg, move.share(who, a), move.share(who, b))
  leg_has_no_jump(leg, move.marches[who].from, drill.formations[index + 1].spots[who], f, g)
  (at_a, at_b) = (drill.position(who, a), drill.position(who, b))
  errors_add_up(at_a, leg.at(f), leg.at(g), at_b, leg.yards(), f, g)
}

// Whoever waits, each follower is behind the one in front at every moment of a move.
pub proof fn followers_keep_their_order(
  drill: Drill,
  index: Size,
  route: Size,
  place: Size,
  count: F64,
) {
  require index < drill.moves.size, route < drill.formations[index + 1].routes.size
  require 1 <= place < drill.formations[index + 1].routes[route].file().size
  require drill.moves[index].is_ordinary()
  require F64(drill.formations[index].count) <= count <= F64(drill.formations[index + 1].count)

  spec file = drill.formations[index + 1].routes[route].file()
  spec who = file[place]
  spec ahead = file[place - 1]
  spec move = drill.moves[index]
  claim max(who, ahead) < move.marches.size
    and trails(
      move.marches[who].leg,
      move.share(who, count),
      move.marches[ahead].leg,
      move.share(ahead, count),
    )

  to = drill.formations[index + 1]
  prove steps_off_in_order(to.routes[route], move.marches, move.end)
  is_on_leg(drill, index, who, count)
  is_on_leg(drill, index, ahead, count)
  follower_never_passes(
    move.marches[who],
    to.spots[who],
    move.marches[ahead],
    to.spots[ahead],
    move.end,
    count,
  )
}

proof fn step_is_marched(drill: Drill, index: Size, who: Size, count: WholeCount, step: Step) {
  require index < drill.moves.size, who < drill.band_size(), who < drill.moves[index].marches.size
  require drill.is_ordinary(),
    drill.moves[index].marches[who].step_off < count <= drill.formations[index + 1].count
  require drill.moves[index].marches[who].leg.is_step(
    step.waypoints,
    drill.moves[index].share(who, F64(count - 1)),
    drill.moves[index].share(who, F64(count)),
  )

  claim step.is_bounded() and drill.is_between_positions(step, who, count)

  is_on_leg(drill, index, who, F64(count - 1))
  is_on_leg(drill, index, who, F64(count))
  (from, to) = (drill.formations[index].spots[who], drill.formations[index + 1].spots[who])
  move = drill.moves[index]
  (f, g) = (move.share(who, F64(count - 1)), move.share(who, F64(count)))
  step_is_bounded(move.marches[who].leg, from, to, step, f, g)
}

proof fn is_on_leg(drill: Drill, index: Size, who: Size, count: F64) {
  require index < drill.moves.size, who < drill.band_size()
  require drill.moves[index].is_ordinary()
  require F64(drill.formations[index].count) <= count <= F64(drill.formations[index + 1].count)

  spec from = drill.formations[index]
  spec to = drill.formations[index + 1]
  spec move = drill.moves[index]
  spec share = move.share(who, count)
  claim who < move.marches.size and move.marches[who].leg.is_sound(from.spots[who], to.spots[who])
  claim 0.0 <= share <= 1.0 and drill.position(who, count).is_within(1e6)
  claim who < move.marches.size
    and (move.marches[who].leg.at(share) - drill.position(who, count)).is_within(0.005)

  (leg, start) = (move.marches[who].leg, move.marches[who].step_off)
  share_runs_from_0_to_1(start, to.count, count)
  leg_leads_there(leg, from.spots[who], to.spots[who], share)
  leg_has_no_jump(leg, from.spots[who], to.spots[who], share, share)
  here = drill.position(who, count)
  if count <= F64(start) {
    prove identical(here, from.spots[who])
  } else if count == F64(to.count) {
    prove identical(here, to.spots[who])
  } else {
    prove identical(here, leg.at(share))
  }
}

proof fn share_runs_from_0_to_1(start: WholeCount, end: WholeCount, count: F64) {
  require start < end, 0.0 <= count <= F64(end)

  claim 0.0 <= share_of(start, end, count) <= 1.0
  claim if count <= F64(start) { share_of(start, end, count) <= 1e-13 }
  claim if count == F64(end) { share_of(start, end, count) >= 1.0 - 1e-13 }

  prove F64(end) - F64(start) == F64(end - start)
  prove if count > F64(start) { 0.0 <= count - F64(start) <= F64(end - start) }
}

proof fn errors_add_up(
  a: Point,
  near_a: Point,
  near_b: Point,
  b: Point,
  yards: F64,
  f: F64,
  g: F64,
) {
  require a.is_within(1e6), near_a.is_within(1e6), near_b.is_within(1e6), b.is_within(1e6)
  require (near_a - a).is_within(0.005), (near_b - b).is_within(0.005)
  require 0.0 <= yards <= 2e6, 0.0 <= f <= 1.0, 0.0 <= g <= 1.0
  require (near_b - near_a).is_within(yards * (g - f).abs() + 0.005)

  claim (b - a).is_within(yards * (g - f).abs() + 0.02)
}
