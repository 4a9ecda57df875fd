// Two tabs work on one book, in any order, while the browser's storage fills up, empties and is
// cleared.
import test_tabs { BrowserTab, css, open_tab }
import ./dispatcher { open_book, save_elsewhere, stored_book, stored_text }
import ./rules/book { Book }

with test_tabs

type Deed = add | undo | redo | reload | clear_site_data
data Turn { is_first_tab: Bool, deed: Deed, is_storage_full: Bool }
type Turns = List<Turn> where it.size <= 8

// A book is known by its junctions' names, since each change here adds a junction.
fn saved_junctions(tab: BrowserTab) -> List<Text>? {
  if stored_text(tab) is none { return none }
  stored_book(tab).roads.junctions.map((_, junction) => junction.name)
}

fn shown_junctions(tab: BrowserTab) -> List<Text> { tab.texts(css(".junction")) }

// All that a tab would lose with its book.
fn work_in(tab: BrowserTab) -> (List<Text>, Bool, Bool) {
  (shown_junctions(tab), tab.is_enabled("Undo"), tab.is_enabled("Redo"))
}

fn warns(tab: BrowserTab) -> Bool { tab.count(css(".app > .alert"), showing: "n't saved") > 0 }

fn carry_out(tab: BrowserTab, deed: Deed, name: Str) {
  match deed {
    :add => {
      tab.click("Junctions")
      tab.click("New junction")
      tab.type("Name", name)
      tab.click("Save")
      if tab.is_visible("Cancel") { tab.click("Cancel") }
    }
    :undo => if tab.is_enabled("Undo") { tab.click("Undo") }
    :redo => if tab.is_enabled("Redo") { tab.click("Redo") }
    :reload => {
      questions = tab.browser_messages().size + if warns(tab) { 1 } else { 0 }
      tab.reload()
      expect tab.browser_messages().size == questions
    }
    :clear_site_data => {
      before = work_in(tab)
      save_elsewhere(tab, none)
      expect work_in(tab) == before
    }
  }
}

test "no work is lost without a warning, or saved over by a tab that hasn't seen it" (
  turns: Turns,
) {
  set_time_limit(1m)
  tabs = [open_book(Book()), open_tab("/")]

  // The saved book that each tab last had on its screen. A tab has no work to lose if it was opened
  // with nothing saved, and still shows the sample.
  var last_seen = [some(List<Text>()), some(List<Text>())], has_work = [true, true]
  for number, turn in turns {
    (actor, other) = if turn.is_first_tab { (0, 1) } else { (1, 0) }
    (before, others_work) = (saved_junctions(tabs[actor]), work_in(tabs[other]))
    tabs[actor].set_storage_full(turn.is_storage_full)
    carry_out(tabs[actor], turn.deed, "{number}")
    after = saved_junctions(tabs[actor])

    if turn.deed == :clear_site_data {
      expect after is none
    } else if before is not none and last_seen[actor] != before {
      expect after == before
    } else if turn.deed == :add and not turn.is_storage_full {
      expect after?.has("{number}") == true and not warns(tabs[actor])
    }

    // The other tab may only lose its book and its Undo to a new save, and if its own was saved.
    if after is none or after == before or (has_work[other] and others_work.0 != before) {
      expect work_in(tabs[other]) == others_work
    }

    if turn.deed == :add { has_work[actor] = true }
    if turn.deed == :reload { (last_seen[actor], has_work[actor]) = (none, false) }
    for at, tab in tabs {
      if shown_junctions(tab) == after {
        (last_seen[at], has_work[at]) = (after, true)
      } else {
        expect warns(tab) == has_work[at]
      }
    }
  }
}
