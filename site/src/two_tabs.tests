// Two tabs work on one book, in any order, while the browser's storage fills up and empties.
import json
import test_tabs { BrowserTab, css, open_tab }
import ./dispatcher { open_book }
import ./rules/book { Book }

with test_tabs

type Deed = add | undo | redo | reload
data Turn { is_first_tab: Bool, deed: Deed, is_storage_full: Bool }
type Turns = List<Turn> where it.size <= 8

fn saved(tab: BrowserTab) -> List<Text> {
  book = json.decode<Book>(tab.stored(:unsent, "route-book") else panic("nothing was saved"))
  book.roads.junctions.map((_, junction) => junction.name)
}

fn shown(tab: BrowserTab) -> List<Text> { tab.texts(css(".junction")) }

fn warns(tab: BrowserTab) -> Bool { tab.count(css(".alert"), showing: "aren't saved") > 0 }

fn carry_out(tab: BrowserTab, deed: Deed, name: Str) {
  match deed {
    :add => {
      tab.click("Junctions")
      tab.click("New junction")
      tab.type("Name", name)
      tab.click("Save")
      if tab.is_visible("Cancel") { tab.click("Cancel") }
    }
    :undo => if tab.is_enabled("Undo") { tab.click("Undo") }
    :redo => if tab.is_enabled("Redo") { tab.click("Redo") }
    :reload => {
      questions = tab.browser_messages().size + if warns(tab) { 1 } else { 0 }
      tab.reload()
      expect tab.browser_messages().size == questions
    }
  }
}

test "no work is lost without a warning, or saved over by a tab that hasn't seen it" (
  turns: Turns,
) {
  tabs = [open_book(Book()), open_tab("/")]

  // The saved book that each tab last had on its screen.
  var last_seen = [List<Text>(), List<Text>()]
  for number, turn in turns {
    (actor, other) = if turn.is_first_tab { (0, 1) } else { (1, 0) }
    (before, others_before) = (saved(tabs[actor]), shown(tabs[other]))
    tabs[actor].set_storage_full(turn.is_storage_full)
    carry_out(tabs[actor], turn.deed, "{number}")
    after = saved(tabs[actor])

    if last_seen[actor] != before {
      expect after == before
    } else if turn.deed == :add and not turn.is_storage_full {
      expect after.has("{number}") and not warns(tabs[actor])
    }

    if others_before != before { expect shown(tabs[other]) == others_before }
    for at, tab in tabs {
      if shown(tab) == after { last_seen[at] = after } else { expect warns(tab) }
    }
  }
}
