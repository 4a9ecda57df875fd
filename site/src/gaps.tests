// A bridge that a driver can't avoid in crossing a gap is on the route.
import json
import test_tabs { BrowserTab, css, open_tab, wait }
import ./dispatcher {
  clear_site_data, fill_in, go_to_findings, go_to_route, go_to_segment, open_book, open_copy,
  reload_with, save_elsewhere, set_heap, steps, stored_text,
}
import ./rules/roads { Segment }
import ./rules/route { Route }
import ./rules/valley { creek_road, farm, farm_lane, heavy, mill, mill_road, valley, valley_book }
import ./rules/village { drive, plow }

with test_tabs

const heavy_came_off = "Heavy came off Valley. It's now too heavy for the bridge on Creek Road."
const heavy_refused = "Heavy is too heavy for the bridge on Creek Road."
const plain_gap = "Step 2: There's a gap from Mill to Farm."

fn add_road(tab: BrowserTab, name: Str, miles: Str, limit: Str = "") {
  tab.click("Roads")
  tab.click("New segment")
  fill_in(tab, [
    ("Road name", name),
    ("From", "Mill"),
    ("To", "Farm"),
    ("Length in miles", miles),
    ("Bridge limit in tons", limit),
  ])
}

fn open_road_form(tab: BrowserTab, name: Str) {
  go_to_segment(tab, name)
  tab.click("Edit segment")
}

fn edit_road(tab: BrowserTab, name: Str, label: Str, text: Str) {
  open_road_form(tab, name)
  fill_in(tab, [(label, text)])
}

fn delete_road(tab: BrowserTab, name: Str) {
  open_road_form(tab, name)
  tab.click("Delete")
}

fn assign_heavy(tab: BrowserTab) {
  go_to_route(tab, "Valley")
  tab.click("Choose truck")
  tab.click("Assign Heavy")
}

// Valley's truck and figures, and then its problems.
fn finding(tab: BrowserTab) -> List<Text> {
  go_to_findings(tab)
  tab.texts(css(".route-card :is(small, .problem)"))
}

fn expect_truck(tab: BrowserTab, name: Str, minutes: Int = 7) {
  expect finding(tab)[0] == "{name} · 2.00 mi · {minutes} min · 800 lb of salt"
}

test "a spare that's too heavy for the only way across a gap can't take over" {
  tab = open_book(valley_book())
  expect finding(tab) == ["Light · 2.00 mi · 7 min · 800 lb of salt", plain_gap]
  tab.click("Trucks")
  tab.click("Retire Light")
  expect tab.texts(css(".spares .status")) == ["Too heavy for the bridge on Creek Road"]
  expect tab.count(css(".spares button")) == 0
}

test "a lower limit in a gap takes the truck off" {
  tab = open_book(valley_book())
  expect tab.texts(css(".figures dd"))[1] == "4.00"
  edit_road(tab, "Creek Road", "Bridge limit in tons", "19.9")
  expect tab.is_visible("Light came off Valley. It's now too heavy for the bridge on Creek Road.")
  expect_truck(tab, "No truck")
  expect tab.texts(css(".figures dd"))[1] == "6.00"
}

test "a truck that gets too heavy for a bridge in a gap comes off" {
  tab = open_book(valley_book())
  tab.click("Trucks")
  tab.click("Edit Light")
  tab.type("Salt hopper in tons", "5.1")
  tab.click("Save")
  expect tab.is_visible("Light came off Valley. It's now too heavy for the bridge on Creek Road.")
  expect_truck(tab, "No truck")
}

test "a truck that can go around is warned off a weak bridge on any shortest way" {
  set_time_limit(2m)
  tab = open_book(valley_book())
  add_road(tab, "Long Way", "3")
  assign_heavy(tab)

  warning = "{plain_gap} Don't cross the bridge on Creek Road."
  for (miles, minutes, report) in [
    ("3.00", 10, warning),
    ("1.00", 7, warning),
    ("0.99", 7, "{plain_gap}"),
  ] {
    edit_road(tab, "Long Way", "Length in miles", miles)
    expect finding(tab) == ["Heavy · 2.00 mi · {minutes} min · 800 lb of salt", report]
    go_to_route(tab, "Valley")
    expect tab.texts(css(".step .problem span")) == [report.replace("Step 2: ", "")]
    tab.click("Driver's sheet")
    expect tab.texts(css("dialog .alert")) == [report]
    tab.click("Close")
  }
}

test "a truck comes off when its way around is closed or deleted, and Undo restores both" {
  set_time_limit(2m)
  tab = open_book(valley_book())
  add_road(tab, "Long Way", "3")
  assign_heavy(tab)
  before = stored_text(tab)

  edit_road(tab, "Long Way", "Lanes toward Farm", "0")
  expect tab.count(css(".toast", showing: heavy_came_off)) == 1
  expect_truck(tab, "No truck")
  tab.click("Undo")
  expect stored_text(tab) == before
  expect_truck(tab, "Heavy", minutes: 10)

  wait(20s)
  expect not tab.is_visible(heavy_came_off)
  delete_road(tab, "Long Way")
  expect tab.is_visible(heavy_came_off)
  expect_truck(tab, "No truck")
  tab.click("Undo")
  expect stored_text(tab) == before
}

test "a gap with no way across is an ordinary one, until a weak bridge is built" {
  tab = open_book(valley_book())
  delete_road(tab, "Creek Road")
  assign_heavy(tab)
  expect finding(tab) == ["Heavy · 2.00 mi · 5 min · 800 lb of salt", plain_gap]

  add_road(tab, "Creek Road", "1", limit: "20")
  expect tab.is_visible(heavy_came_off)
  expect_truck(tab, "No truck")
}

// Valley is left with Heavy, and just its first step.
fn open_short_valley() -> BrowserTab {
  tab = open_book(valley_book())
  go_to_route(tab, "Valley")
  tab.click("Remove step 2")
  assign_heavy(tab)
  tab
}

test "a route can't start beyond a bridge that its truck is too heavy for" {
  tab = open_short_valley()
  before = stored_text(tab)
  tab.click("Edit route")
  tab.type("Starts at", "Farm")
  tab.click("Save")
  expect tab.is_visible(heavy_refused) and stored_text(tab) == before
}

test "a step can't be removed or moved if that leaves a weak bridge in a gap" {
  var book = valley_book()
  book.update_segment(creek_road, Segment { ..book.roads.segments[creek_road], backward_lanes: 0 })
  _ = book.add_segment(Segment { name: "Ford", from: farm, to: mill, length: 1, backward_lanes: 0 })

  // Heavy gets to Farm by driving the wrong way, which is a fault but isn't refused.
  ford = book.roads.segments.key_at(3)
  trips = [plow(mill_road, :forward), drive(ford, :backward), plow(farm_lane, :forward)]
  book.update_route(valley, Route { ..copy book.routes[valley], truck: heavy, steps: trips })
  tab = open_book(book)
  go_to_route(tab, "Valley")
  if each(true, false) {
    tab.click("Remove step 2")
  } else {
    tab.press_in("Move step 2", "space")
    tab.press("down")
    tab.press("space")
  }

  expect tab.is_visible(heavy_refused) and stored_text(tab) == json.encode(book)
  expect steps(tab) == ["Yard to Mill", "Mill to Farm", "Farm to Orchard"]
}

test "a heap counts on a bridge in a gap" {
  set_time_limit(2m)
  tab = open_book(valley_book())
  set_heap(tab, "Valley", "0.1")
  expect tab.is_visible("With the heap, Light is too heavy for the bridge on Creek Road.")
  tab.click("Cancel")

  add_road(tab, "Long Way", "3")
  set_heap(tab, "Valley", "0.1")
  expect finding(tab) == [
    "Light · 2.00 mi · 10 min · 800 lb of salt",
    "{plain_gap} Don't cross the bridge on Creek Road.",
  ]

  delete_road(tab, "Long Way")
  expect tab.is_visible("Light came off Valley. It's now too heavy for the bridge on Creek Road.")
}

// The valley with Heavy on the route, as the page saved it before a bridge in a gap counted.
// That was also before the clock and heaps.
const valley_before_gap_rule = `{"roads":{"junctions":[[1,{"name":"Yard","place":{"x":0,"y":0},"has_salt_shed":true}],[2,{"name":"Mill","place":{"x":100,"y":0},"has_salt_shed":false}],[3,{"name":"Farm","place":{"x":200,"y":0},"has_salt_shed":false}],[4,{"name":"Orchard","place":{"x":300,"y":0},"has_salt_shed":false}]],"segments":[[5,{"name":"Mill Road","from":1,"to":2,"length":1.00,"forward_lanes":1,"backward_lanes":1,"priority":"local"}],[6,{"name":"Creek Road","from":2,"to":3,"length":1.00,"forward_lanes":1,"backward_lanes":1,"priority":"local","bridge_limit":20.0}],[7,{"name":"Farm Lane","from":3,"to":4,"length":1.00,"forward_lanes":1,"backward_lanes":1,"priority":"local"}]],"next_id":8},"trucks":[[1,{"name":"Light","empty_weight":15.0,"hopper":5.0,"is_retired":false}],[2,{"name":"Heavy","empty_weight":15.1,"hopper":5.0,"is_retired":false}]],"routes":[[3,{"name":"Valley","start":1,"color":"blue","salt_rate":400,"truck":2,"steps":[{"segment":5,"direction":"forward","blade":{"down":1}},{"segment":7,"direction":"forward","blade":{"down":1}}]}]],"next_id":4}`

test "a book is saved as older versions of the page did, with its heaps, speeds and timing added" {
  timing = `"timing":{"emergency":60,"arterial":90,"collector":120,"local":180,"loading":2}`
  expect json.encode(valley_book())
    == valley_before_gap_rule
      .replace(`"truck":2`, `"heap":0.0,"plowing_speed":25,"driving_speed":35,"truck":1`)
      .replace(`"next_id":4`, `"next_id":4,` + timing)
}

type Source = on_loading | another_tab | file

test "a book that was saved with a weak bridge in a gap opens, without that truck" {
  tab = open_tab("/")
  match each(Source.all) {
    :on_loading => reload_with(tab, valley_before_gap_rule)
    :another_tab => save_elsewhere(tab, valley_before_gap_rule)
    :file => {
      open_copy(tab, valley_before_gap_rule)
      expect not tab.is_visible(heavy_came_off)
      tab.click("Replace")
    }
  }

  expect tab.count(css(".toast", showing: heavy_came_off)) == 1
  expect_truck(tab, "No truck")
  go_to_route(tab, "Valley")
  expect steps(tab) == ["Yard to Mill", "Farm to Orchard"]
}

test "clearing the site's data doesn't repeat the notice that a truck came off" {
  tab = open_tab("/")
  reload_with(tab, valley_before_gap_rule)
  expect tab.is_visible(heavy_came_off)
  wait(20s)
  clear_site_data(tab)
  expect tab.count(css(".app > .alert")) == 1 and not tab.is_visible(heavy_came_off)
}
