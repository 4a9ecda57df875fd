// The owner's cases for targets and late lanes. A, B and C are the inner lanes of Highway 12 that
// the sample clears late.
import json
import test_tabs { BrowserTab, css, in_row, open_tab, role }
import ./dispatcher { go_to_route, open_segment }

with test_tabs

const lane_a = "Highway 12, westbound lane 2 Courthouse to County Yard Cleared by Highway"
const lane_b = "Highway 12, eastbound lane 2 Courthouse to Hospital Cleared by Highway"
const lane_c = "Highway 12, eastbound lane 2 County Yard to Courthouse Cleared by Highway"

// The sample, as the page saved it before it had a clock.
const older_sample: Str = embed "older_sample.json"

fn go_to_findings(tab: BrowserTab) { tab.click(css("[role=tab]:first-child")) }

fn late_rows(tab: BrowserTab) -> List<Text> {
  go_to_findings(tab)
  tab.texts(css(".late-lanes tbody tr"))
}

fn late_minutes(tab: BrowserTab) -> Text {
  go_to_findings(tab)
  tab.texts(css(".late-lanes tbody td:nth-child(2)")).join(" ")
}

fn late_miles(tab: BrowserTab) -> Text {
  go_to_findings(tab)
  tab.texts(css(".figures dd"))[2]
}

fn set_timing(tab: BrowserTab, label: Str, minutes: Str) {
  go_to_findings(tab)
  tab.click("Edit targets")
  tab.type(label, minutes)
  tab.click("Save")
}

type Source = first_visit | saved_book | file

test "the sample has three late lanes, even as an older page saved it" {
  set_time_limit(2m)
  tab = open_tab("/")
  source = each(Source.all)
  if source != :first_visit { set_timing(tab, "Emergency target", "200") }
  match source {
    :first_visit => {}
    :saved_book => {
      tab.store(:unsent, "route-book", older_sample, is_heard: false)
      tab.reload()
    }
    :file => {
      tab.add_file("book.json", "application/json", json.pretty(older_sample).bytes)
      tab.click(role(:button, "Book"))
      tab.type("Open a copy…", "book.json")
      tab.click("Replace")
    }
  }

  expect late_rows(tab)
    == ["{lane_a} 111 60 Emergency", "{lane_b} 97 60 Emergency", "{lane_c} 90 60 Emergency"]
  expect tab.is_visible("Findings 9") and tab.is_visible("3 late lanes")
  expect tab.texts(css(".figures dd")) == ["92%", "12.00", "10.20", "50,470 lb"]
}

test "a lane is late once it's past its own priority's target" {
  set_time_limit(2m)
  tab = open_tab("/")
  set_timing(tab, "Emergency target", "97")
  expect late_rows(tab) == ["{lane_a} 111 97 Emergency"]
  set_timing(tab, "Emergency target", "96")
  expect late_rows(tab) == ["{lane_a} 111 96 Emergency", "{lane_b} 97 96 Emergency"]

  for _ in 0..2 { tab.click("Undo") }
  set_timing(tab, "Collector target", "90")
  for _ in 0..2 {
    expect late_minutes(tab) == "111 97 90 96 93" and late_miles(tab) == "17.80"
    expect late_rows(tab)[3..] == [
      "Hollow Road, southbound Pine Hollow to County Yard Cleared by North Ridge 96 90 Collector",
      "School Road, westbound High School to Old Mill Cleared by Lakeside 93 90 Collector",
    ]
    tab.reload()
  }
}

test "each part of a split segment has its own minute, whichever way its ends are" {
  set_time_limit(3m)
  tab = open_segment("County Yard to Courthouse")
  tab.click("Split…")
  tab.type("New junction's name", "Grange")
  tab.type("Miles from County Yard", "1.00")
  tab.click("Split")

  swapped = each<(Str, Str)?>(none, ("County Yard", "Grange"), ("Grange", "Courthouse"))
  if swapped is some((from, to)) {
    tab.click("Roads")
    tab.click(in_row("{from} to {to}", css("button")))
    tab.click("Edit segment")
    tab.type("From", to)
    tab.type("To", from)
    tab.click("Save")
    expect tab.is_visible("{to} to {from}")
  }

  expect late_minutes(tab) == "111 108 97 90 84" and late_miles(tab) == "10.20"
  set_timing(tab, "Emergency target", "84")
  expect late_minutes(tab) == "111 108 97 90" and late_miles(tab) == "9.20"
}

test "the map marks late lanes, even under an open route or a plow's tracks" {
  tab = open_tab("/")
  expect tab.texts(css(".legend li"))[..3]
    == ["On time, in its route's color", "Late", "Not cleared"]
  expect tab.count(css(".lane .late-mark")) == 3 and tab.count(css(".uncovered .late-mark")) == 0

  tab.click("Let it snow")
  tab.type("Minutes since the trucks left", "98")
  expect tab.count(css(".tracks .late-mark")) == 2
  go_to_route(tab, "Highway")
  expect tab.count(css(".trace .late-mark")) == 3
}
