// Draws whichever dialog is open.
import ../navigation
import ./retirement { Retirement }
import ./route_form { RouteForm }
import ./truck_choice { TruckChoice }
import ./truck_form { TruckForm }

pub view OpenDialog() {
  open = navigation.dialog else return

  match open {
    :retirement(id) => <Retirement id={id}/>
    :route_form(id) => <RouteForm id={id}/>
    :truck_choice(id) => <TruckChoice id={id}/>
    :truck_form(id) => <TruckForm id={id}/>
  }
}
