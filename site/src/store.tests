import test_tabs { open_tab }
import ./dispatcher { rename_truck }

with test_tabs

test "a change can be undone and redone, and outlasts a reload" {
  tab = open_tab("/")
  expect tab.is_disabled("Undo")
  rename_truck(tab, "Truck 3", "Rusty")
  tab.click("Undo")
  expect tab.is_visible("Edit Truck 3")
  tab.press("ctrl+shift+z")
  tab.reload()
  tab.click("Trucks")
  expect tab.is_visible("Edit Rusty")
}
