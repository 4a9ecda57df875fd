// The book that's open, which is saved in the browser after every change.
import storage
import extra/undo { History }
import widgets/toasts
import ./navigation
import ./problems
import ./rules/coverage
import ./rules/book { Book }
import ./rules/refusal { Refusal }
import ./rules/route { Route, RouteId }
import ./sample

live saved =
  storage.slot("route-book", sample.tamarack_county(), area: :unsent, on.outside_change: catch_up())

var history = History<Book>.new(max_steps: 200)

pub live book = @saved.value
pub live is_first_visit = @saved.found is none
pub live is_unreadable = @saved.is_unreadable
pub live can_undo = @history.can_undo()
pub live can_redo = @history.can_redo()

pub live cleared = coverage.cleared_lanes(@book)
pub live uncovered = coverage.uncovered_lanes(@book)
pub live route_ids = @book.routes.keys().sorted()
pub live problem_count = @book.routes.values().sum(route => problems.of_route(@book, route).size)

// Makes a change as one step that can be undone. If any part of it is refused, none is kept.
pub fn change<R: Owned>(make: fn(edit Book) -> R fails Refusal) -> R fails Refusal {
  var changed = copy @book

  // The change was asked for with this book on the screen, and may be wrong for a newer one.
  @saved.read_again()
  if changed != @book { fail Refusal.changed_elsewhere }

  outcome = make(edit changed)
  if changed != @book {
    @history.record(@book)
    @saved.set(changed)
  }

  outcome
}

// The same, for a change that has no form in which to explain a refusal.
pub fn attempt(make: fn(edit Book) fails Refusal) -> ignorable Bool {
  change(make) catch refusal {
    toasts.show(refusal.explain(), kind: :warning)
    return false
  }

  true
}

pub fn revise(id: RouteId, make: fn(edit Route) fails Refusal) -> ignorable Bool {
  attempt(changed => {
    var route = copy (changed.routes.get(id) else fail Refusal.missing)
    make(edit route)
    changed.update_route(id, route)
  })
}

pub fn step_back() {
  @saved.read_again()
  var restored = copy @book
  if @history.undo(edit restored) { @saved.set(restored) }
}

pub fn step_forward() {
  @saved.read_again()
  var restored = copy @book
  if @history.redo(edit restored) { @saved.set(restored) }
}

// Another tab has changed the book. Undoing, or saving a form that was filled from the older book,
// would erase that tab's work.
fn catch_up() {
  @history.clear()
  if navigation.dialog is not none {
    navigation.close_dialog()
    toasts.show("The dialog was closed, because the book changed in another tab.", duration: 0s)
  }
}
