// The book that's open, which is saved in the browser after every change.
import router
import storage
import widgets/toasts
import ./dialogs/released
import ./history
import ./navigation
import ./rules/book { Book }
import ./rules/refusal { Refusal }
import ./rules/route { Route, RouteId }
import ./rules/saved_book { SavedBook }
import ./sample

const storage_key = "route-book"

live stand_in = SavedBook.of(sample.tamarack_county())

live saved = storage.slot(
  storage_key,
  @stand_in,
  area: :unsent,
  shows_notice: false,
  on.outside_change: catch_up(),
)

// This tab's own copy, which outlasts the browser's. It's none while the sample only stands in.
var own: SavedBook? = @saved.found

// The last text that this tab saved, or took its book from. Any other is work that it hasn't seen.
var known_text: Text? = saved_text()

// Whether the browser has lost this tab's book, with the rest of the site's data.
pub var is_cleared = false

var has_set_aside = not set_aside_texts().is_empty()

live opened: SavedBook = @own else @stand_in

pub live book = Book.from_saved(@opened)
pub live is_first_visit = @own is none
pub live is_unreadable = @saved.is_unreadable
pub live has_unreadable_text = @is_unreadable or @has_set_aside
pub live is_unsaved = @saved.has_failed or @is_cleared
pub live route_ids = @book.routes.keys().sorted()

task guard_unsaved_changes {
  run while @is_unsaved

  await router.ask_before_leaving("Leave without saving your changes?")
}

// An older page may have saved a truck that now has to come off. It stays saved until a change.
task announce_released {
  restart on @opened

  released.announce(@opened.routes, @book)
}

// Makes a change as one step that can be undone. If any part of it is refused, none is kept.
pub fn change<R: Owned>(make: fn(edit Book) -> R fails Refusal) -> R fails Refusal {
  check_up_to_date()

  var changed = copy @book
  outcome = make(edit changed)
  if changed != @book {
    history.record()
    save(changed)
  }

  outcome
}

// The same, for a change that has no form in which to explain a refusal.
pub fn attempt(make: fn(edit Book) fails Refusal) -> Bool {
  change(make) catch refusal {
    warn_of(refusal)
    return false
  }

  true
}

pub fn revise(id: RouteId, make: fn(edit Route) fails Refusal) -> Bool {
  attempt(changed => {
    var route = copy (changed.routes.get(id) else fail Refusal.missing)
    make(edit route)
    changed.update_route(id, route)
  })
}

// Each saved book that couldn't be read, as it was saved.
pub fn unreadable_texts() -> List<Text> {
  var texts = set_aside_texts()
  if @is_unreadable and saved_text() is some(text) { texts.push(text) }
  texts
}

// Before the slot saves over text that it can't read, it copies that to a key of this kind.
fn set_aside_texts() -> List<Text> {
  keys = Storage.keys(:unsent).filter(key => key.starts_with("{storage_key}.unread"))
  keys.filter_map(key => Storage.get(:unsent, key))
}

// A change is asked for with this book on the screen, and may be wrong for a newer one. Once a
// save has failed, the slot stops hearing of other tabs, so the text has to be compared.
pub fn check_up_to_date() {
  on_screen = copy @book
  @saved.read_again()
  if on_screen != @book { fail Refusal.changed_elsewhere }
  if @is_unsaved and saved_text() is some(text) and text != @known_text {
    fail Refusal.changed_in_both_tabs
  }
}

pub fn save(next: Book) {
  @own = SavedBook.of(next)
  @saved.set(@opened)
  @has_set_aside = not set_aside_texts().is_empty()
  if not @saved.has_failed { (@known_text, @is_cleared) = (saved_text(), false) }
}

fn saved_text() -> Text? { Storage.get(:unsent, storage_key) }

pub fn warn_of(refusal: Refusal) { toasts.show(refusal.explain(), kind: :warning) }

// What the browser holds has changed. A book that's only in this tab is never given up for that.
fn catch_up() {
  @has_set_aside = not set_aside_texts().is_empty()
  if @saved.found == @own {
    (@known_text, @is_cleared) = (saved_text(), false)
  } else if saved_text() is none {
    @is_cleared = true
  } else if not @is_unsaved {
    follow_other_tab()
  }
}

// Undoing, or saving a form that was filled from the older book, would erase the other tab's work.
fn follow_other_tab() {
  (@own, @known_text) = (@saved.found, saved_text())
  history.clear()
  if navigation.dialog is not none {
    navigation.close_dialog()
    toasts.show("The dialog was closed, because the book changed in another tab.", duration: 0s)
  }
}
