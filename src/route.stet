// Works out how each performer gets from one formation to the next.

import ./curve { Shape }
import ./path { Path }
import ./point { Point }
import ./problem { RouteFault }

// A way to a performer's next spot, other than straight there.
pub data Route {
  // The performer who takes it.
  leader: Size,
  // The points to pass through on the way, in order.
  via: List<Point>,
  shape: Shape,
}

// One performer's march between two formations, at an even pace.
pub type Leg { path: Path }

// Returns where the performer is when `fraction` of the move's counts have gone by.
pub fn Leg.at(self, fraction: F64) -> Point { @path.point_at(@path.length() * fraction) }

// Returns each performer's leg. Those who have no route go straight.
pub fn plan_legs(from: [Point], to: [Point], routes: [Route]) -> List<Leg> fails RouteFault {
  require from.size == to.size

  var legs =
    List.filled_by(from.size, who => Leg { path: Path.through([from[who], to[who]], :straight) })
  var has_route = List.filled(from.size, false)
  for route in routes {
    who = route.leader
    if who >= from.size { fail :unknown_performer(who) }
    if has_route[who] { fail :routed_twice(who) }
    has_route[who] = true
    if not route.via.all(point => point.is_in_range()) { fail :point_out_of_range(who) }
    legs[who] = Leg { path: Path.through([from[who]] + route.via + [to[who]], route.shape) }
  }

  legs
}
