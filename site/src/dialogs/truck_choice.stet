// Gives a route one of the spare trucks, or none.
import widgets/dialog
import ../navigation
import ../rules/route { Route, RouteId }
import ../rules/truck { TruckId }
import ../store
import ./spare_list { SpareList }

fn assign(id: RouteId, truck: TruckId?) {
  if store.revise(id, route => route.truck = truck) { navigation.close_dialog() }
}

pub view TruckChoice(id: RouteId) {
  route = store.book.routes.get(id) else return

  <dialog.Dialog aria-label="Choose a truck" class="roomy" on.close={navigation.close_dialog()}>
    <h2>"Choose a truck"</h2>
    <SpareList route={route} verb="Assign" on.pick={assign(id, value)}/>
    <footer>
      if route.truck is some(truck) {
        <button class="ghost" on.click={assign(id, none)}>
          "Make {store.book.trucks[truck].name} a spare"
        </button>
      }
      <button autofocus class="end" on.click={navigation.close_dialog()}>"Cancel"</button>
    </footer>
  </dialog.Dialog>
}
