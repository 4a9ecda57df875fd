// What a dispatcher does on the page, for all the page tests to share.
import json
import test_tabs { BrowserTab, css, in_row, open_tab, role }
import ./rules/book { Book }

pub fn open_book(book: Book) -> BrowserTab {
  tab = open_tab("/")
  save_elsewhere(tab, json.encode(book))
  tab
}

pub fn open_route(name: Str) -> BrowserTab {
  tab = open_tab("/")
  go_to_route(tab, name)
  tab
}

pub fn open_segment(ends: Str) -> BrowserTab {
  tab = open_tab("/")
  go_to_segment(tab, ends)
  tab
}

pub fn click_each(tab: BrowserTab, targets: [Str]) {
  for target in targets { tab.click(target) }
}

// The tab's label has a count in it, which changes.
pub fn go_to_findings(tab: BrowserTab) { tab.click(css("[role=tab]:first-child")) }

pub fn go_to_route(tab: BrowserTab, name: Str) {
  click_each(tab, ["Routes", css(".route-card strong", text: name)])
}

// `row` is any text that's only in that segment's row, such as its ends.
pub fn go_to_segment(tab: BrowserTab, row: Str) {
  click_each(tab, ["Roads", in_row(row, css("button"))])
}

// The lane has to be missed or late, since it's opened from Findings.
pub fn go_to_lane(tab: BrowserTab, ends: Str) {
  go_to_findings(tab)
  tab.click(in_row(ends, css("button")))
}

// Types each entry into the open form, by its label, and tries to save. That may be refused.
pub fn try_saving(tab: BrowserTab, entries: [(Str, Str)], accept: Str = "Save") {
  for (label, text) in entries { tab.type(label, text) }
  tab.click(accept)
}

// The same, for entries that the form has to take.
pub fn fill_in(tab: BrowserTab, entries: [(Str, Str)], accept: Str = "Save") {
  try_saving(tab, entries, accept: accept)
  expect tab.count(css("dialog")) == 0
}

pub fn edit_route(tab: BrowserTab, route: Str, entries: [(Str, Str)]) {
  go_to_route(tab, route)
  tab.click("Edit route")
  try_saving(tab, entries)
}

pub fn set_heap(tab: BrowserTab, route: Str, tons: Str) {
  edit_route(tab, route, [("Heap in tons", tons)])
}

pub fn rename_truck(tab: BrowserTab, from: Str, to: Str) {
  click_each(tab, ["Trucks", "Edit {from}"])
  try_saving(tab, [("Name", to)])
}

pub fn choose_from_menu(tab: BrowserTab, command: Str) {
  click_each(tab, [role(:button, "Book"), command])
}

pub fn download_copy(tab: BrowserTab) -> Text {
  choose_from_menu(tab, "Download a copy")
  tab.downloads().last()?.text() else panic("nothing was downloaded")
}

// It stops at the question whether to replace the book, if the file gets that far.
pub fn open_copy(tab: BrowserTab, text: Str) {
  tab.add_file("book.json", "application/json", text.bytes)
  tab.click(role(:button, "Book"))
  tab.type("Open a copy…", "book.json")
}

// This isn't taken from the page's code, since a new key there would lose every saved book.
const storage_key = "route-book"

pub fn stored_text(tab: BrowserTab) -> Text? { tab.stored(:unsent, storage_key) }

pub fn stored_book(tab: BrowserTab) -> Book {
  json.decode<Book>(stored_text(tab) else panic("nothing was saved"))
}

// Replaces or removes what's saved, as another tab would. This tab may not have heard of that yet.
pub fn save_elsewhere(tab: BrowserTab, text: Str?, is_heard: Bool = true) {
  tab.store(:unsent, storage_key, text, is_heard: is_heard)
}

pub fn reload_with(tab: BrowserTab, text: Str) {
  save_elsewhere(tab, text, is_heard: false)
  tab.reload()
}

pub fn clear_site_data(tab: BrowserTab, is_heard: Bool = true) {
  for key in tab.stored_keys(:unsent) { tab.store(:unsent, key, none, is_heard: is_heard) }
}

pub fn uncovered_count(tab: BrowserTab) -> Int { tab.count(css(".lane.uncovered")) }

pub fn steps(tab: BrowserTab) -> List<Text> { tab.texts(css(".step small")) }

pub fn junction(name: Str) -> Text { css(".junction[aria-label='{name}'] > circle") }

pub fn lane(name: Str) -> Text { css(".lane[aria-label='{name}']") }

pub fn center(tab: BrowserTab, target: Str) -> (F64, F64) {
  box = tab.bounding_box(target)
  (box.x + box.width / 2.0, box.y + box.height / 2.0)
}

// How far a mark is along a road that runs up or down the map, from 0 to 1.
pub fn share_along(tab: BrowserTab, mark: Str, from: Str, to: Str) -> F64 {
  (start, end) = (center(tab, junction(from)).1, center(tab, junction(to)).1)
  (center(tab, mark).1 - start) / (end - start)
}

// Where an SVG line starts and ends, and where a mark stands, each as "x y".
pub fn line_ends(tab: BrowserTab, selector: Str) -> (Text, Text) {
  values = ["x1", "y1", "x2", "y2"].map(
    name => tab.attribute(css(selector), name) else panic("not a line")
  )
  ("{values[0]} {values[1]}", "{values[2]} {values[3]}")
}

pub fn spot(tab: BrowserTab, selector: Str) -> Text {
  transform = tab.attribute(css(selector), "transform") else panic("not a mark")
  transform.replace("translate(", "").replace(")", "")
}
