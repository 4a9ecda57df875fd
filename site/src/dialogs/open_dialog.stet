// Draws whichever dialog is open.
import ../navigation
import ./retirement { Retirement }
import ./truck_form { TruckForm }

pub view OpenDialog() {
  open = navigation.dialog else return

  match open {
    :retirement(id) => <Retirement id={id}/>
    :truck_form(id) => <TruckForm id={id}/>
  }
}
