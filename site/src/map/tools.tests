import test_tabs { BrowserTab, css, open_tab }
import ../dispatcher { center, junction, lane }

with test_tabs

fn begin_dragging(tab: BrowserTab, name: Str) {
  tab.point_at(junction(name), 10.0, 10.0)
  tab.pointer_down()
  tab.point_at(css("#map"), 700.0, 200.0)
}

test "a junction appears where it's put, and a road can be drawn to it" {
  tab = open_tab("/")
  tab.click("Add junction")
  tab.point_at(css("#map"), 700.0, 200.0)
  tab.pointer_down()
  tab.pointer_up()
  tab.type("Name", "Airfield")
  tab.click("Save")
  frame = tab.bounding_box(css("#map"))
  (x, y) = center(tab, junction("Airfield"))
  expect (x - frame.x - 700.0).abs() < 1.0 and (y - frame.y - 200.0).abs() < 1.0

  tab.click("Add road")
  tab.click(junction("Quarry"))
  expect tab.is_visible("Now click where the road from Quarry ends.")
  tab.click(junction("Airfield"))
  tab.type("Road name", "Runway Road")
  tab.click("Save")
  expect tab.is_visible("Quarry to Airfield")
}

test "adding a junction on a road offers to split it" {
  tab = open_tab("/")
  tab.click("Add junction")
  tab.click(lane("Swamp Lane, Old Mill to Cedar Swamp, southbound"))
  expect tab.texts(css("dialog h2")) == ["Split Swamp Lane"]
}

test "dragging a junction is one step to undo, and changes no length" {
  tab = open_tab("/")
  before = center(tab, junction("Quarry"))
  begin_dragging(tab, "Quarry")
  tab.pointer_up()
  expect center(tab, junction("Quarry")) != before
  expect tab.texts(css(".figures dd")) == ["92%", "12.00", "10.20", "50,470 lb"]
  tab.click("Undo")
  expect center(tab, junction("Quarry")) == before and tab.is_disabled("Undo")
}

test "Escape calls off a drag, or a road that's half drawn" {
  tab = open_tab("/")
  before = center(tab, junction("Quarry"))
  begin_dragging(tab, "Quarry")
  expect center(tab, junction("Quarry")) != before
  tab.press("escape")
  tab.pointer_up()
  expect center(tab, junction("Quarry")) == before and tab.is_disabled("Undo")

  tab.click("Add road")
  tab.click(junction("Quarry"))
  tab.press("escape")
  expect tab.is_visible("Click a road or a junction. Drag a junction to move it.")
}

test "a finger's tap on a junction opens its form, and presses nothing in it" {
  tab = open_tab("/")
  tab.resize(390, 800)
  for name in ["Miller Farm", "Old Mill", "High School", "Loon Lake", "Cedar Swamp", "South Fork"] {
    tab.tap(junction(name))
    expect tab.value("Name") == name and not tab.is_checked("Has a salt shed")
    tab.click("Cancel")
  }
}
