// How far a truck has got with its route after some miles.
import ./roads { Roads }
import ./route { Route }
import ./salt
import ./truck { Truck }
import ./units { Miles, Pounds, pounds_in }

// The truck has done `share` of the step at `position`.
pub data Progress { position: Size, share: F64, salt_left: Pounds }

// A truck that has finished stays at the end. It's none if the route has no steps.
pub fn after(roads: Roads, route: Route, truck: Truck, driven: Miles) -> Progress? {
  used = salt.used_since_refill(roads, route)
  var step_end: Miles = 0
  for position, step in route.steps {
    step_end += step.length(roads)
    if step_end < driven and position + 1 < route.steps.size { continue }

    ahead = max(step_end - driven, 0)
    unspread: Pounds = if step.blade is :up {
      0
    } else {
      Pounds.units(ahead.units * route.salt_rate)
    }

    return Progress {
      position,
      share: 1.0 - F64(ahead) / F64(step.length(roads)),
      salt_left: max(pounds_in(truck.hopper) - used[position] + unspread, 0),
    }
  }

  none
}
