// The book that's open, and the way to change it. Each change is saved, and can be undone.
import widgets/toasts
import ./dialogs/released
import ./history
import ./persistence
import ./rules/book { Book }
import ./rules/refusal { Refusal }
import ./rules/route { Route, RouteId }

pub live book = Book.from_saved(persistence.opened)
pub live route_ids = @book.routes.keys().sorted()

// A book from before the rule for gaps may have a truck that now has to come off. It stays in
// what's saved until a change.
task announce_released {
  restart on persistence.opened

  released.announce(persistence.opened.routes, @book)
}

// Makes a change as one step that can be undone. If any part of it is refused, none is kept.
pub fn change(make: fn(edit Book) fails Refusal) {
  persistence.check_up_to_date()

  var changed = copy @book
  make(edit changed)
  if changed != @book {
    history.record()
    persistence.save(changed)
  }
}

// The same, for a change that has no form in which to explain a refusal.
pub fn attempt(make: fn(edit Book) fails Refusal) -> Bool {
  change(make) catch refusal {
    warn_of(refusal)
    return false
  }

  true
}

pub fn revise(id: RouteId, make: fn(edit Route) fails Refusal) -> Bool {
  attempt(changed => {
    var route = copy (changed.routes.get(id) else fail Refusal.missing)
    make(edit route)
    changed.update_route(id, route)
  })
}

pub fn warn_of(refusal: Refusal) { toasts.show(refusal.explain(), kind: :warning) }
