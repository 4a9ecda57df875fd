// Retires a truck, and shows which spares can take its work.
import widgets/dialog
import ../navigation
import ../rules/truck { TruckId }
import ../store
import ./spare_list { SpareList }

fn retire(id: TruckId, successor: TruckId?) {
  if store.attempt(book => book.retire(id, successor)) { navigation.close_dialog() }
}

pub view Retirement(id: TruckId) {
  truck = store.book.trucks.get(id) else return
  duty = store.book.route_of(id)

  <dialog.Dialog
    aria-label="Retire {truck.name}?"
    class="roomy"
    on.close={navigation.close_dialog()}
  >
    <h2>"Retire {truck.name}?"</h2>
    if duty is some(route) {
      <SpareList route={store.book.routes[route]} verb="Hand over to" on.pick={retire(id, value)}/>
    } else {
      <p>"It's a spare, so it has no work to hand over."</p>
    }
    <footer>
      <button autofocus on.click={navigation.close_dialog()}>"Cancel"</button>
      <button class="danger" on.click={retire(id, none)}>
        if duty is none { "Retire it" } else { "Retire with no replacement" }
      </button>
    </footer>
  </dialog.Dialog>
}
