// The formations as the editor writes them, and the checks that come before any move is planned.

import ./point { Point }
import ./problem { Problem }
import ./route { Route }
import ./units { WholeCount }
import ./waits { Wait, are_good_waits }

// Where everyone stands on a count. To hold still, give the same spots again on a later count.
pub data Formation {
  count: WholeCount,
  // A spot for each performer, in the same order in every formation.
  spots: List<Point>,
  // How performers get here from the formation before. Those who have no route go straight.
  routes: List<Route> = [],
  // Who steps off late on the way here, in any order. The others step off at once.
  waits: List<Wait> = [],
}

pub fn check_formations(formations: [Formation]) fails Problem {
  claim succeeds
    == (is_well_formed(formations)
      and formations[0].routes.is_empty()
      and formations[0].waits.is_empty())

  if formations.is_empty() or formations[0].count != 0 { fail :no_opening_formation }
  if not formations[0].routes.is_empty() { fail :route_into_opening }
  if formations[0].waits.first() is some(wait) { fail :bad_wait(0, wait.performer, :into_opening) }

  for index, formation in formations {
    if index > 0 and formation.count <= formations[index - 1].count {
      fail :formation_out_of_order(index)
    }

    if formation.spots.size != formations[0].spots.size { fail :wrong_number_of_spots(index) }
    if formation.spots.find_where(spot => not spot.is_in_range()) is some(performer) {
      fail :spot_out_of_range(index, performer)
    }
  }
}

// The formations begin on count 0, are in order, and have a spot in range for all of the same band.
pub spec fn is_well_formed(formations: [Formation]) -> Bool {
  formations.size > 0 and formations[0].count == 0 and every i in 0..formations.size {
    formations[i].spots.size == formations[0].spots.size
      and (every spot in formations[i].spots { spot.is_in_range() })
      and every earlier in 0..i { formations[earlier].count < formations[i].count }
  }
}

// Each wait fits the move into its formation, so the opening one has none.
pub spec fn has_good_waits(formations: [Formation]) -> Bool {
  every i, to in formations {
    if i == 0 {
      to.waits.is_empty()
    } else {
      are_good_waits(to.waits, to.spots.size, to.count - formations[i - 1].count)
    }
  }
}
