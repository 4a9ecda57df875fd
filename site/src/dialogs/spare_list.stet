// Every spare truck, and whether it can take a route.
import ../rules/book { Book }
import ../rules/route { Route }
import ../rules/salt
import ../rules/spares { Fit }
import ../rules/truck { TruckId }
import ../store
import ../words

pub view SpareList(route: Route, verb: Str, on.pick: TruckId) {
  live candidates = spares.candidates(store.book, route)
  live needed = salt.hopper_needed(store.book.roads, route)

  if route.heap > 0 and @needed == 0 {
    <p>"The heap alone is enough for {route.name}, so any hopper will do."</p>
  } else {
    <p>"{route.name} needs a hopper that holds {words.pounds(@needed)}."</p>
  }
  if @candidates.is_empty() {
    <p class="alert warning">"There are no spare trucks."</p>
  } else if not @candidates.any(it => it.fit is :fits) {
    <p class="alert warning">"No spare can do all of this route."</p>
  }
  <ul class="list spares">
    for candidate in @candidates {
      truck = store.book.trucks[candidate.truck]
      <li>
        <div>
          <strong>{truck.name}</strong>
          <small>{words.load(truck.loaded(route.heap))}</small>
          <span class="status {tone_of(candidate.fit)}">{verdict(store.book, candidate.fit)}</span>
        </div>
        if candidate.fit is not :too_heavy(_) {
          <button class.primary={candidate.fit is :fits} on.click={on.pick(candidate.truck)}>
            "{verb} {truck.name}"
          </button>
        }
      </li>
    }
  </ul>
}

fn verdict(book: Book, fit: Fit) -> Text {
  match fit {
    :fits => "Can take it"
    :short_of_salt(shortage) => "Runs out of salt at mile {shortage.mile}"
    :too_heavy(bridge) => "Too heavy for the bridge on {book.roads.segments[bridge].name}"
  }
}

table tone_of(fit: Fit) -> Literal {
  :fits             => "success"
  :short_of_salt(_) => "warning"
  :too_heavy(_)     => "danger"
}
