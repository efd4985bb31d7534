// Shows that the march leads to each spot, which `position` alone could just jump to, and that
// followers keep their order on the way.

part of drill

// Between any two times in a move, a performer covers no more of their yards than of the counts
// that they march in, to within 0.02 on each axis. Either time may be during their wait or on a
// formation's own count, when they're on their spot.
pub proof fn march_has_no_jump(drill: Drill, move: Size, who: Size, a: F64, b: F64) {
  require move < drill.moves.size, who < drill.band_size()
  require every leg in drill.moves[move] { leg.is_ordinary() }
  require F64(drill.formations[move].count) <= a <= b <= F64(drill.formations[move + 1].count)

  claim who < drill.moves[move].size
    and (drill.position(who, b) - drill.position(who, a)).is_within(
      drill.moves[move][who].yards() * (drill.share(move, who, b) - drill.share(move, who, a)).abs()
        + 0.02
    )

  is_on_leg(drill, move, who, a)
  is_on_leg(drill, move, who, b)
  (leg, f, g) = (drill.moves[move][who], drill.share(move, who, a), drill.share(move, who, b))
  leg_has_no_jump(
    leg,
    drill.formations[move].spots[who],
    drill.formations[move + 1].spots[who],
    f,
    g,
  )
  errors_add_up(
    drill.position(who, a),
    leg.at(f),
    leg.at(g),
    drill.position(who, b),
    leg.yards(),
    f,
    g,
  )
}

// Whoever waits, each follower is behind the one in front at every moment of a move.
pub proof fn followers_keep_their_order(
  drill: Drill,
  move: Size,
  route: Size,
  place: Size,
  count: F64,
) {
  require move < drill.moves.size, route < drill.formations[move + 1].routes.size
  require 1 <= place < drill.formations[move + 1].routes[route].file().size
  require every leg in drill.moves[move] { leg.is_ordinary() }
  require F64(drill.formations[move].count) <= count <= F64(drill.formations[move + 1].count)

  spec file = drill.formations[move + 1].routes[route].file()
  spec who = file[place]
  spec ahead = file[place - 1]
  spec legs = drill.moves[move]
  claim max(who, ahead) < legs.size
    and trails(
      legs[who],
      drill.share(move, who, count),
      legs[ahead],
      drill.share(move, ahead, count),
    )

  (from, to, starts) = (drill.formations[move], drill.formations[move + 1], drill.step_offs[move])
  prove is_plan(legs, from.spots, to.spots, to.routes)
  prove steps_off_in_order(to.routes[route], legs, starts, to.count)
  is_on_leg(drill, move, who, count)
  is_on_leg(drill, move, ahead, count)
  spots = [from.spots[who], to.spots[who], from.spots[ahead], to.spots[ahead]]
  follower_never_passes(
    legs[who],
    legs[ahead],
    spots,
    (starts[who], starts[ahead]),
    to.count,
    count,
  )
}

proof fn step_is_marched(drill: Drill, move: Size, who: Size, count: WholeCount, step: Step) {
  require move < drill.moves.size, who < drill.band_size(), who < drill.moves[move].size
  require drill.is_ordinary(),
    drill.step_offs[move][who] < count <= drill.formations[move + 1].count
  require drill.moves[move][who].is_step(
    step.waypoints,
    drill.share(move, who, F64(count - 1)),
    drill.share(move, who, F64(count)),
  )

  claim step.is_bounded() and drill.is_between_positions(step, who, count)

  is_on_leg(drill, move, who, F64(count - 1))
  is_on_leg(drill, move, who, F64(count))
  (from, to) = (drill.formations[move].spots[who], drill.formations[move + 1].spots[who])
  (f, g) = (drill.share(move, who, F64(count - 1)), drill.share(move, who, F64(count)))
  step_is_bounded(drill.moves[move][who], from, to, step, f, g)
}

proof fn is_on_leg(drill: Drill, move: Size, who: Size, count: F64) {
  require move < drill.moves.size, who < drill.band_size()
  require every leg in drill.moves[move] { leg.is_ordinary() }
  require F64(drill.formations[move].count) <= count <= F64(drill.formations[move + 1].count)

  spec from = drill.formations[move]
  spec to = drill.formations[move + 1]
  spec share = drill.share(move, who, count)
  claim who < drill.moves[move].size
    and drill.moves[move][who].is_sound(from.spots[who], to.spots[who])
  claim 0.0 <= share <= 1.0 and drill.position(who, count).is_within(1e6)
  claim who < drill.moves[move].size
    and (drill.moves[move][who].at(share) - drill.position(who, count)).is_within(0.005)

  (leg, start) = (drill.moves[move][who], drill.step_offs[move][who])
  share_runs_from_0_to_1(start, to.count, count)
  leg_leads_there(leg, from.spots[who], to.spots[who], share)
  leg_has_no_jump(leg, from.spots[who], to.spots[who], share, share)
  here = drill.position(who, count)
  if count <= F64(start) {
    prove identical(here, from.spots[who])
  } else if count == F64(to.count) {
    prove identical(here, to.spots[who])
  } else {
    prove identical(here, leg.at(share))
  }
}

proof fn share_runs_from_0_to_1(start: WholeCount, end: WholeCount, count: F64) {
  require start < end, 0.0 <= count <= F64(end)

  claim 0.0 <= share_of(start, end, count) <= 1.0
  claim if count <= F64(start) { share_of(start, end, count) <= 1e-13 }
  claim if count == F64(end) { share_of(start, end, count) >= 1.0 - 1e-13 }

  prove F64(end) - F64(start) == F64(end - start)
  prove if count > F64(start) { 0.0 <= count - F64(start) <= F64(end - start) }
}

proof fn errors_add_up(
  a: Point,
  near_a: Point,
  near_b: Point,
  b: Point,
  yards: F64,
  f: F64,
  g: F64,
) {
  require a.is_within(1e6), near_a.is_within(1e6), near_b.is_within(1e6), b.is_within(1e6)
  require (near_a - a).is_within(0.005), (near_b - b).is_within(0.005)
  require 0.0 <= yards <= 2e6, 0.0 <= f <= 1.0, 0.0 <= g <= 1.0
  require (near_b - near_a).is_within(yards * (g - f).abs() + 0.005)

  claim (b - a).is_within(yards * (g - f).abs() + 0.02)
}
