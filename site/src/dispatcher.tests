// Things that several page tests do.
import json
import test_tabs { BrowserTab, css, in_row, open_tab }
import ./rules/book { Book }

// This isn't taken from the page's code, since a new key there would lose every saved book.
const storage_key = "route-book"

pub fn stored_text(tab: BrowserTab) -> Text? { tab.stored(:unsent, storage_key) }

pub fn stored_book(tab: BrowserTab) -> Book {
  json.decode<Book>(stored_text(tab) else panic("nothing was saved"))
}

// Replaces or removes what's saved, as another tab would. This tab may not have heard of that yet.
pub fn save_elsewhere(tab: BrowserTab, text: Str?, is_heard: Bool = true) {
  tab.store(:unsent, storage_key, text, is_heard: is_heard)
}

pub fn reload_with(tab: BrowserTab, text: Str) {
  save_elsewhere(tab, text, is_heard: false)
  tab.reload()
}

pub fn clear_site_data(tab: BrowserTab, is_heard: Bool = true) {
  for key in tab.stored_keys(:unsent) { tab.store(:unsent, key, none, is_heard: is_heard) }
}

pub fn open_book(book: Book) -> BrowserTab {
  tab = open_tab("/")
  save_elsewhere(tab, json.encode(book))
  tab
}

pub fn open_route(name: Str) -> BrowserTab {
  tab = open_tab("/")
  go_to_route(tab, name)
  tab
}

pub fn go_to_route(tab: BrowserTab, name: Str) {
  tab.click("Routes")
  tab.click(css(".route-card strong", text: name))
}

pub fn uncovered_count(tab: BrowserTab) -> Int { tab.count(css(".lane.uncovered")) }

pub fn steps(tab: BrowserTab) -> List<Text> { tab.texts(css(".step small")) }

pub fn junction(name: Str) -> Text { css(".junction[aria-label='{name}'] > circle") }

pub fn lane(name: Str) -> Text { css(".lane[aria-label='{name}']") }

pub fn center(tab: BrowserTab, target: Str) -> (F64, F64) {
  box = tab.bounding_box(target)
  (box.x + box.width / 2.0, box.y + box.height / 2.0)
}

pub fn open_segment(ends: Str) -> BrowserTab {
  tab = open_tab("/")
  tab.click("Roads")
  tab.click(in_row(ends, css("button")))
  tab
}

// How far a mark is along a road that runs up or down the map, from 0 to 1.
pub fn share_along(tab: BrowserTab, mark: Str, from: Str, to: Str) -> F64 {
  (start, end) = (center(tab, junction(from)).1, center(tab, junction(to)).1)
  (center(tab, mark).1 - start) / (end - start)
}

// Where an SVG line starts and ends, and where a mark stands, each as "x y".
pub fn line_ends(tab: BrowserTab, selector: Str) -> (Text, Text) {
  values = ["x1", "y1", "x2", "y2"].map(
    name => tab.attribute(css(selector), name) else panic("not a line")
  )
  ("{values[0]} {values[1]}", "{values[2]} {values[3]}")
}

pub fn spot(tab: BrowserTab, selector: Str) -> Text {
  transform = tab.attribute(css(selector), "transform") else panic("not a mark")
  transform.replace("translate(", "").replace(")", "")
}
