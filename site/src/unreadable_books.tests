import json
import test_tabs { BrowserTab, open_tab, role }
import ./dispatcher { choose_from_menu, rename_truck, save_elsewhere, stored_text }
import ./sample

with test_tabs

test "a saved book that puts a heavy truck on a weak bridge isn't opened" {
  tab = open_tab("/")
  rename_truck(tab, "Truck 3", "Rusty")
  text = stored_text(tab) else panic("nothing was saved")
  save_elsewhere(tab, text.replace(`"bridge_limit":18`, `"bridge_limit":8`))
  expect tab.is_visible(
    "The book that's saved in this browser can't be read, so this isn't it. The Book menu can download it."
  )
}

fn download_unreadable(tab: BrowserTab) -> List<Text> {
  choose_from_menu(tab, "Download the unreadable book")
  tab.downloads().map(file => file.text())
}

test "a saved book that can't be read isn't lost by a change to the sample" {
  tab = open_tab("/")
  county = json.encode(sample.tamarack_county()).replace(`"bridge_limit":18`, `"bridge_limit":8`)
  save_elsewhere(tab, county)
  tab.reload()
  rename_truck(tab, "Truck 3", "Rusty")
  expect download_unreadable(tab) == [county]
}

type Discovery = heard | unheard | on_loading
type Sequel = change | change_and_reload | replace_book | change_in_another_tab

test "every unreadable book can be downloaded, however it was found and whatever came next" {
  set_time_limit(2m)
  (discovery, sequel) = (each(Discovery.all), each(Sequel.all))
  tab = open_tab("/")
  save_elsewhere(tab, "last year's", is_heard: discovery == :heard)
  if discovery == :on_loading { tab.reload() }

  match sequel {
    :change | :change_and_reload => rename_truck(tab, "Truck 3", "Rusty")
    :change_in_another_tab => rename_truck(open_tab("/"), "Truck 3", "Rusty")
    :replace_book => {
      choose_from_menu(tab, "Start an empty book…")
      tab.click("Replace")
    }
  }

  if sequel == :change_and_reload { tab.reload() }
  expect download_unreadable(tab) == ["last year's"]

  save_elsewhere(tab, "this year's")
  expect download_unreadable(tab)[1..] == ["last year's", "this year's"]
}

test "the menu offers no unreadable book if there has been none" {
  tab = open_tab("/")
  rename_truck(tab, "Truck 3", "Rusty")
  tab.click(role(:button, "Book"))
  expect tab.is_visible("Download a copy") and not tab.is_visible("Download the unreadable book")
}
