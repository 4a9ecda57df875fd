// Targets, each step's minute and late lanes, as the page shows them. A, B and C are the inner
// lanes of Highway 12 that the sample clears late.
import json
import test_tabs { BrowserTab, css, open_tab }
import ./dispatcher {
  click_each, edit_route, fill_in, go_to_findings, go_to_route, go_to_segment, open_book, open_copy,
  open_route, open_segment, reload_with,
}
import ./rules/valley { timed_valley }

with test_tabs

const lane_a = "Highway 12, westbound lane 2 Courthouse to County Yard Cleared by Highway"
const lane_b = "Highway 12, eastbound lane 2 Courthouse to Hospital Cleared by Highway"
const lane_c = "Highway 12, eastbound lane 2 County Yard to Courthouse Cleared by Highway"

// The sample, as the page saved it before it had a clock.
const sample_before_clock: Str = embed "sample_before_clock.json"

fn late_rows(tab: BrowserTab) -> List<Text> {
  go_to_findings(tab)
  tab.texts(css(".late-lanes tbody tr"))
}

fn late_minutes(tab: BrowserTab) -> Text {
  go_to_findings(tab)
  tab.texts(css(".late-lanes tbody td:nth-child(2)")).join(" ")
}

fn late_miles(tab: BrowserTab) -> Text {
  go_to_findings(tab)
  tab.texts(css(".figures dd"))[2]
}

fn time_of(tab: BrowserTab, route: Str) -> Text {
  go_to_route(tab, route)
  tab.texts(css(".figures dd"))[3]
}

fn expect_sample_times(tab: BrowserTab) {
  tab.click("Routes")
  expect tab.texts(css(".route-card small")).map(it => it.split_text(" · ").list()[2])
    == ["111 min", "96 min", "90 min", "99 min"]
}

fn set_timing(tab: BrowserTab, label: Str, minutes: Str) {
  go_to_findings(tab)
  tab.click("Edit targets")
  fill_in(tab, [(label, minutes)])
}

type Source = first_visit | saved_book | file

test "the sample has three late lanes, even as it was saved before there was a clock" {
  set_time_limit(2m)
  tab = open_tab("/")
  source = each(Source.all)
  if source != :first_visit { set_timing(tab, "Emergency target", "200") }
  match source {
    :first_visit => {}
    :saved_book => reload_with(tab, sample_before_clock)
    :file => {
      open_copy(tab, json.pretty(sample_before_clock))
      tab.click("Replace")
    }
  }

  expect late_rows(tab)
    == ["{lane_a} 111 60 Emergency", "{lane_b} 97 60 Emergency", "{lane_c} 90 60 Emergency"]
  expect tab.is_visible("Findings 9") and tab.is_visible("3 late lanes")
  expect tab.texts(css(".figures dd")) == ["92%", "12.00", "10.20", "50,470 lb"]
  expect_sample_times(tab)
}

test "a route and its sheet give each step's minute, and mark the late ones" {
  tab = open_route("Highway")
  minutes = [9, 16, 25, 39, 46, 55, 68, 78, 90, 97, 102, 111]
  expect tab.texts(css(".step .done > :first-child")) == minutes.map(it => "Done at {it} min")
  expect tab.texts(css(".line:has(.badge) .marker")) == ["9", "10", "12"]

  tab.click("Driver's sheet")
  expect tab.texts(css("dialog td:nth-child(5)")) == minutes.map(it => "{it}")
  expect tab.texts(css("dialog tbody tr"))
      .filter(it => it.contains("Late."))
      .map(it => it.cut(' ').0)
    == ["9", "10", "12"]
}

test "speeds and the loading time change a route's time, and losing its truck doesn't" {
  set_time_limit(2m)
  tab = open_tab("/")
  edit_route(tab, "Highway", [("Plowing speed in mph", "45")])
  expect time_of(tab, "Highway") == "69 min" and late_rows(tab) == ["{lane_a} 69 60 Emergency"]

  tab.click("Undo")
  edit_route(tab, "Highway", [("Driving speed in mph", "25")])
  set_timing(tab, "Loading time in minutes a ton", "0")
  expect time_of(tab, "Highway") == "101 min"

  for _ in 0..2 { tab.click("Undo") }
  tab.click("Trucks")
  tab.click("Retire Truck 11")
  tab.click("Retire with no replacement")
  expect late_rows(tab).is_empty() and tab.is_visible("No late lanes")
  expect tab.texts(css(".figures dd"))[1..3] == ["51.00", "0.00"]
  expect time_of(tab, "Highway") == "111 min"
}

fn expect_valley(tab: BrowserTab, time: Str, is_late: Bool) {
  expect time_of(tab, "Valley") == "{time} min" and tab.texts(css(".figures dd"))[0] == "2.00 mi"
  late = "Farm Lane, eastbound Farm to Orchard Cleared by Valley {time} 8 Local"
  expect late_rows(tab) == if is_late { [late] } else { [] }
}

test "a gap's time depends on the bridges that the truck may cross" {
  tab = open_book(timed_valley())
  expect_valley(tab, "8", false)
  for (choice, time, is_late) in [
    ("Assign Heavy", "12", true), ("Make Heavy a spare", "8", false),
  ] {
    go_to_route(tab, "Valley")
    tab.click("Choose truck")
    tab.click(choice)
    expect_valley(tab, time, is_late)
  }
}

test "part of a minute's loading can make a lane late, and a gap with no way takes no time" {
  set_time_limit(2m)
  tab = open_book(timed_valley())
  click_each(tab, ["Junctions", "Edit Farm", "Has a salt shed", "Save"])
  expect_valley(tab, "9", true)

  tab.click("Undo")
  for road in ["Long Way", "Creek Road"] {
    click_each(tab, ["Roads", road, "Edit segment", "Delete"])
  }

  expect_valley(tab, "6", false)
}

test "a lane is late once it's past its own priority's target" {
  set_time_limit(2m)
  tab = open_tab("/")
  set_timing(tab, "Emergency target", "97")
  expect late_rows(tab) == ["{lane_a} 111 97 Emergency"]
  set_timing(tab, "Emergency target", "96")
  expect late_rows(tab) == ["{lane_a} 111 96 Emergency", "{lane_b} 97 96 Emergency"]

  for _ in 0..2 { tab.click("Undo") }
  set_timing(tab, "Collector target", "90")
  for _ in 0..2 {
    expect late_minutes(tab) == "111 97 90 96 93" and late_miles(tab) == "17.80"
    expect late_rows(tab)[3..] == [
      "Hollow Road, southbound Pine Hollow to County Yard Cleared by North Ridge 96 90 Collector",
      "School Road, westbound High School to Old Mill Cleared by Lakeside 93 90 Collector",
    ]
    tab.reload()
  }
}

test "each part of a split segment has its own minute, whichever way its ends are" {
  set_time_limit(3m)
  tab = open_segment("County Yard to Courthouse")
  tab.click("Split…")
  tab.type("New junction's name", "Grange")
  tab.type("Miles from County Yard", "1.00")
  tab.click("Split")

  swapped = each<(Str, Str)?>(none, ("County Yard", "Grange"), ("Grange", "Courthouse"))
  if swapped is some((from, to)) {
    go_to_segment(tab, "{from} to {to}")
    tab.click("Edit segment")
    tab.type("From", to)
    tab.type("To", from)
    tab.click("Save")
    expect tab.is_visible("{to} to {from}")
  }

  expect_sample_times(tab)
  expect late_minutes(tab) == "111 108 97 90 84" and late_miles(tab) == "10.20"
  set_timing(tab, "Emergency target", "84")
  expect late_minutes(tab) == "111 108 97 90" and late_miles(tab) == "9.20"
}

test "the map marks late lanes, even under an open route or a plow's tracks" {
  tab = open_tab("/")
  expect tab.texts(css(".legend li"))[..3]
    == ["On time, in its route's color", "Late", "Not cleared"]
  expect tab.count(css(".lane .late-mark")) == 3 and tab.count(css(".uncovered .late-mark")) == 0

  tab.click("Let it snow")
  tab.type("Minutes since the trucks left", "98")
  expect tab.count(css(".tracks .late-mark")) == 2
  go_to_route(tab, "Highway")
  expect tab.count(css(".trace .late-mark")) == 3
}
