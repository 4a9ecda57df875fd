// Draws whichever dialog is open.
import ../navigation
import ./truck_form { TruckForm }

pub view OpenDialog() {
  open = navigation.dialog else return

  match open {
    :truck_form(id) => <TruckForm id={id}/>
  }
}
