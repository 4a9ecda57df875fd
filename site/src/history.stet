// Undo and Redo, which reach through every change that this tab has made.
import extra/undo { History }
import ./persistence
import ./route_editor
import ./rules/book { Book }
import ./store

// A book, and where the open route's new steps would have gone in it.
data Version { book: Book, mark: route_editor.Mark? }

// No step is ever forgotten. Versions share the parts of the book that a change left alone.
var versions = History<Version>.new(max_steps: Size.largest())

pub live can_undo = @versions.can_undo()
pub live can_redo = @versions.can_redo()

// Keeps the open book, which a change is about to replace.
pub fn record() { @versions.record(this_version()) }

pub fn clear() { @versions.clear() }

pub fn step_back() {
  persistence.check_up_to_date() catch refusal { return store.warn_of(refusal) }
  var restored = this_version()
  if @versions.undo(edit restored) { restore(restored) }
}

pub fn step_forward() {
  persistence.check_up_to_date() catch refusal { return store.warn_of(refusal) }
  var restored = this_version()
  if @versions.redo(edit restored) { restore(restored) }
}

fn this_version() -> Version { Version { book: store.book, mark: route_editor.mark } }

fn restore(version: Version) {
  persistence.save(version.book)
  route_editor.restore_mark(version.mark)
}
