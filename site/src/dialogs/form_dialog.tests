import decimal
import test_tabs { BrowserTab, css, in_row, open_tab }
import ../dispatcher { click_each, open_segment, stored_text, try_saving }

with test_tabs

test "a bad limit isn't saved, and the form says what it takes" {
  tab = open_segment("Miller Farm to Old Mill")
  tab.click("Edit segment")
  tab.type("Bridge limit in tons", each("201", "17.55"))
  tab.click("Save")
  expect tab.is_visible("Takes 0.1 to 200 tons, to a tenth.")
  tab.click("Cancel")
  expect tab.texts(css(".figures dd"))[2] == "18 t" and tab.is_disabled("Undo")
}

test "a bad split isn't made, and the form says what it takes" {
  tab = open_segment("Old Mill to Cedar Swamp")
  tab.click("Split…")
  tab.type("New junction's name", "Bog")
  tab.type("Miles from Old Mill", each("0", "abc"))
  tab.click("Split")
  expect tab.is_visible("Takes 0.01 to 2.89 miles, to a hundredth.")
  tab.click("Cancel")
  expect tab.is_disabled("Undo")
}

test "a number that was turned down can be mended, or dropped, and then saved" {
  tab = open_segment("Miller Farm to Old Mill")
  tab.click("Edit segment")
  tab.type("Bridge limit in tons", "201")
  tab.click("Save")
  is_mended = each(true, false)
  if is_mended { tab.type("Bridge limit in tons", "20.1") } else { tab.click("Delete") }
  tab.click("Save")
  expect tab.count(css("dialog")) == 0
  expect tab.texts(css(".figures dd"))[2] == if is_mended { "20.1 t" } else { "18 t" }
}

test "the shortest segment isn't said to take any split" {
  tab = open_segment("Old Mill to Cedar Swamp")
  tab.click("Edit segment")
  tab.type("Length in miles", "0.01")
  tab.click("Save")
  tab.click("Split…")
  expect tab.texts(css(".number-field small")) == ["This segment is too short to split."]
}

// The least and the most that a hint allows, as counts of its last decimal place.
data Allowed { least: Int, most: Int, places: decimal.Places }

fn allowed_by(hint: Str) -> Allowed? {
  places: decimal.Places = match hint.cut_last(',').1 {
    some(" in whole numbers.") => 0
    some(" to a tenth.") => 1
    some(" to a hundredth.") => 2
    else => return none
  }

  ["Takes", least, "to", most, ..] = hint.words().list() else return none
  Allowed { least: try decimal.read(least, places), most: try decimal.read(most, places), places }
}

// Whether the form can be saved with this text in the field. Undo then takes that back.
fn is_taken(tab: BrowserTab, opener: Str, label: Str, text: Str) -> Bool {
  tab.click(opener)
  name = css("dialog input[maxlength]")
  if tab.is_visible(name) { tab.type(name, "Changed") }
  tab.type(label, text)
  tab.click(css("dialog button.primary"))
  is_saved = tab.count(css("dialog")) == 0
  tab.click(if is_saved { "Undo" } else { "Cancel" })
  is_saved
}

test "every number field says what it takes, and takes just that" {
  set_time_limit(6m)
  swamp_lane = in_row("Old Mill to Cedar Swamp", css("button"))
  forms: List<(List<Text>, Text)> = [
    ([], "Edit targets"),
    (["Junctions"], "Edit Quarry"),
    (["Trucks"], "Edit Truck 3"),
    (["Routes", css(".route-card strong", text: "Highway")], "Edit route"),
    (["Roads", swamp_lane], "Edit segment"),
    (["Roads", swamp_lane], "Split…"),
  ]
  (clicks, opener) = each(forms)
  tab = open_tab("/")
  click_each(tab, clicks)
  tab.click(opener)

  // Any text field but the name is for a number.
  labels = tab.texts(css("dialog label:has(input:not([type], [maxlength]))"))
  hints =
    labels.map(label => tab.texts(css("#{tab.attribute(label, "aria-describedby") else "none"}")))
  expect not labels.is_empty()
  tab.click("Cancel")

  for at, label in labels {
    expect hints[at].size == 1
    Allowed { least, most, places } = allowed_by(hints[at][0]) else panic("the hint isn't clear")
    for count in [least - 1, least, most - 1, most, most + 1] {
      expect is_taken(tab, opener, label, decimal.text(count, places)) == (least <= count <= most)
    }

    expect not is_taken(tab, opener, label, decimal.text(least * 10 + 5, places + 1))
  }
}

test "a bad target isn't saved, and the form says what it takes" {
  tab = open_tab("/")
  tab.click("Edit targets")
  tab.type("Emergency target", each("0", "60.5", "", " "))
  tab.click("Save")
  expect tab.texts(css("#emergency-hint")) == ["Takes 1 to 1440 minutes, in whole numbers."]
  tab.click("Cancel")
  expect tab.is_disabled("Undo")
}

test "a number field that holds only a space keeps its form open, and changes nothing" {
  set_time_limit(2m)
  creek_road = in_row("Creek Road", css("button"))
  fields: List<(List<Text>, Text)> = [
    (
      ["Routes", css(".route-card strong", text: "Highway"), "Edit route"],
      "Salt in lb per lane-mile",
    ),
    (["Roads", creek_road, "Edit segment"], "Length in miles"),
    (["Roads", creek_road, "Edit segment"], "Lanes toward Old Mill"),
    (["Junctions", "Edit Quarry"], "Miles east on the map"),
  ]
  (clicks, label) = each(fields)
  tab = open_tab("/")
  click_each(tab, clicks)
  try_saving(tab, [(label, " ")])
  expect tab.count(css("dialog")) == 1
  tab.click("Cancel")
  expect tab.is_disabled("Undo") and stored_text(tab) is none
}
