// Keeps this tab's book in the browser's storage, which other tabs share. rules/tab_copy.stet has
// the states that a tab can be in, and decides what each event here does to its book.
import router
import storage
import widgets/toasts
import ./history
import ./navigation
import ./rules/book { Book }
import ./rules/refusal { Refusal }
import ./rules/saved_book { SavedBook }
import ./rules/tab_copy { TabCopy }
import ./sample
import ./store
import ./unreadable_books

pub const storage_key = "route-book"

live stand_in = SavedBook.of(sample.tamarack_county())

live slot = storage.slot(
  storage_key,
  @stand_in,
  area: :unsent,
  shows_notice: false,
  on.outside_change: catch_up(),
)

var own = TabCopy(@slot.found, saved_text())

pub live status = @own.status
pub live opened: SavedBook = @own.book else @stand_in

// Whether the browser holds text that isn't a book.
pub live is_unreadable = @slot.is_unreadable

pub fn saved_text() -> Text? { Storage.get(:unsent, storage_key) }

// This comes before every save. A change was asked for with this tab's book on the screen, so it
// may be wrong for a newer one, and saving it would erase that.
pub fn check_up_to_date() {
  on_screen = copy store.book
  @slot.read_again()  // If there's news, this calls catch_up.
  if on_screen != store.book { fail Refusal.changed_elsewhere }
  if @own.clashes_with(saved_text()) { fail Refusal.changed_in_both_tabs }
}

pub fn save(next: Book) {
  saved = SavedBook.of(next)
  @slot.set(saved)
  if @slot.has_failed { @own.note_failed_save(saved) } else { @own.note_save(saved, saved_text()) }
  unreadable_books.look_again()
}

// Something other than this tab has changed what the browser holds. After a failed save, the slot
// hears of no such change, and only check_up_to_date finds it.
fn catch_up() {
  unreadable_books.look_again()
  if @own.hear(@slot.found, saved_text()) { leave_former_book() }
}

// Undoing, or saving a form that was filled from the former book, would erase the other tab's work.
fn leave_former_book() {
  history.clear()
  if navigation.dialog is not none {
    navigation.close_dialog()
    toasts.show("The dialog was closed, because the book changed in another tab.", duration: 0s)
  }
}

task guard_unsaved_changes {
  run while @own.is_unsaved()

  await router.ask_before_leaving("Leave without saving your changes?")
}
