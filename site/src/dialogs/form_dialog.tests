import test_tabs { css }
import ../dispatcher { open_segment }

with test_tabs

test "a bad limit isn't saved, and the form says what it takes" {
  tab = open_segment("Miller Farm to Old Mill")
  tab.click("Edit segment")
  tab.type("Bridge limit in tons", each("201", "17.55"))
  tab.click("Save")
  expect tab.is_visible("Takes 0.1 to 200 tons, to a tenth.")
  tab.click("Cancel")
  expect tab.texts(css(".figures dd"))[2] == "18 t" and tab.is_disabled("Undo")
}

test "a bad split isn't made, and the form says what it takes" {
  tab = open_segment("Old Mill to Cedar Swamp")
  tab.click("Split…")
  tab.type("New junction's name", "Bog")
  tab.type("Miles from Old Mill", each("0", "abc"))
  tab.click("Split")
  expect tab.is_visible("Takes 0.01 to 2.89 miles, to a hundredth.")
  tab.click("Cancel")
  expect tab.is_disabled("Undo")
}
