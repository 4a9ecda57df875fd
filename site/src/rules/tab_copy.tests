import ./valley { valley_book }
import ./village { village_book }

fn valley() -> SavedBook { SavedBook.of(valley_book()) }

fn village() -> SavedBook { SavedBook.of(village_book()) }

// A tab that last saw the text "known", and has the valley unless the sample stands in.
fn tab_that_is(status: Status) -> TabCopy {
  var tab = TabCopy(if status == :stand_in { none } else { valley() }, "known")
  if status == :save_failed { tab.note_failed_save(valley()) }
  if status == :cleared { _ = tab.hear(none, none) }
  expect tab.status == status
  tab
}

test "a tab follows another's save, unless that would lose its book" {
  (status, follows) = each(
    (Status.stand_in, true),
    (Status.saved, true),
    (Status.save_failed, false),
    (Status.cleared, false),
  )
  var tab = tab_that_is(status)
  expect tab.hear(village(), "newer") == follows
  expect tab.book == if follows { village() } else { valley() }
  expect tab.status == if follows { :saved } else { status }
  expect tab.clashes_with("newer") != follows
  expect not tab.clashes_with("known") and not tab.clashes_with(none)
}

test "a saved tab goes back to the sample if the browser's book can no longer be read" {
  var tab = tab_that_is(:saved)
  expect tab.hear(none, "last year's") and tab.status == :stand_in
}

test "a cleared tab is saved again once another tab saves the same book" {
  var tab = tab_that_is(:cleared)
  expect not tab.hear(valley(), "the same") and tab.status == :saved
}

test "a failed save keeps the change in the tab, until a later one is saved" {
  status = each(Status.all)
  var tab = tab_that_is(status)
  tab.note_failed_save(village())
  expect tab.book == village()
  expect tab.status == if status == :cleared { :cleared } else { :save_failed }

  tab.note_save(valley(), "newer")
  expect tab.book == valley() and tab.status == :saved
}
