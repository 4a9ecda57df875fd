import json
import test_tabs { BrowserTab, css, role }
import ./dispatcher {
  click_each, go_to_route, junction, lane, open_book, open_route, save_elsewhere, steps,
  uncovered_count,
}
import ./rules/book { Book }
import ./rules/roads { Junction }
import ./rules/route { Route }
import ./rules/village { drive, main_street, medium, village_with }
import ./sample

with test_tabs

test "lowering the blade clears that one lane, and raising it uncovers the lane" {
  tab = open_route("Highway")
  tab.type("Blade on step 11", "Plow lane 1")
  expect uncovered_count(tab) == 4
  tab.type("Blade on step 11", "Plow lane 2")
  expect uncovered_count(tab) == 3
  tab.type("Blade on step 1", "Drive only")
  expect uncovered_count(tab) == 4
  expect tab.texts(css(".figures dd")) == ["42.00 mi", "38.40 mi", "15,360 lb", "109 min"]
}

test "a gap is closed by the shortest way, which is plowed only if the switch is on" {
  tab = open_route("Lakeside")
  tab.click("Close the gap")
  expect steps(tab)[7] == "Courthouse to High School" and tab.count(css(".problem")) == 0
  expect uncovered_count(tab) == 3

  tab.click("Remove step 8")
  tab.click("Plow lanes on the way that no route plows")
  tab.click("Close the gap")
  expect steps(tab)[7] == "Courthouse to High School" and uncovered_count(tab) == 4
}

test "steps can be added in the middle of a route" {
  tab = open_route("West Farms")
  expect tab.is_visible("Add step 11, from County Yard")
  tab.click("Add steps after step 1")
  tab.click("To Cedar Swamp")
  tab.click("To Old Mill")
  expect steps(tab)[1..4]
    == ["Old Mill to Cedar Swamp", "Cedar Swamp to Old Mill", "Old Mill to Miller Farm"]
  tab.click("Remove step 1")
  expect tab.is_visible("Add step 3, from Old Mill")
}

test "a click on the map sets off from the chosen step, until another route is opened" {
  tab = open_route("West Farms")
  tab.click("Add steps after step 1")
  tab.click(junction("Cedar Swamp"))
  tab.click(lane("Swamp Lane, Cedar Swamp to Old Mill, northbound"))
  expect steps(tab)[1..4]
    == ["Old Mill to Cedar Swamp", "Cedar Swamp to Old Mill", "Old Mill to Miller Farm"]

  tab.click("Back")
  go_to_route(tab, "Highway")
  expect tab.is_visible("Add step 13, from County Yard")
}

test "a step offers just the lanes that its road has" {
  tab = open_route("Highway")
  expect tab.count(css("#step-0 option")) == 3 and tab.count(css("#step-2 option")) == 2
}

test "a turn onto a bridge that's too weak is refused" {
  tab = open_route("Highway")
  tab.click("To Old Mill")

  // Of the two icons, only the one that bans a turn is drawn with an arc.
  expect tab.texts(css(".next-turn button:has(path[d*=a])")) == ["To Miller Farm"]
  tab.click("To Miller Farm")
  expect tab.is_visible("Truck 11 is too heavy for the bridge on Creek Road.")
  expect steps(tab).size == 13
}

test "a turn is banned if only the heap makes the truck too heavy for its bridge" {
  var (book, north) = village_with([drive(main_street, :forward)], medium)
  is_heaped = each(true, false)
  if is_heaped {
    book.update_route(north, Route { ..copy book.routes[north], heap: 0.1 })
  }

  tab = open_book(book)
  go_to_route(tab, "North")
  expect tab.texts(css(".next-turn button:has(path[d*=a])")).has("To Farm") == is_heaped
  tab.click("To Farm")
  expect steps(tab).size == if is_heaped { 1 } else { 2 }
}

test "a step is refused, with the reason, if another tab has deleted its route" {
  tab = open_route("West Farms")
  tab.click("Add steps after step 1")
  save_elsewhere(tab, json.encode(Book()), is_heard: false)
  tab.click("To Cedar Swamp")
  expect tab.is_visible("The book just changed in another tab. Check it, and try again.")
}

test "moving a step out of its place shows the gaps that it leaves" {
  tab = open_route("West Farms")
  tab.press_in(css(".steps li:first-child > button"), "space")
  tab.press("down")
  tab.press("space")
  expect steps(tab)[..2] == ["Old Mill to Miller Farm", "County Yard to Old Mill"]
  expect tab.count("Close the gap") == 3
}

test "a fault or a new step is scrolled into view, clear of the buttons below" {
  tab = open_route("Lakeside")
  tab.click("Show step 8")
  expect is_in_view(tab, css("#step-7"))
  tab.click("To Westfield")
  expect is_in_view(tab, css("#step-11"))
}

fn is_in_view(tab: BrowserTab, target: Str) -> Bool {
  box = tab.bounding_box(target)
  box.y > 0.0 and box.y + box.height <= tab.bounding_box(css(".next-turn")).y
}

test "after a wrong click is undone, the next one sets off from the same step" {
  tab = open_route("West Farms")
  tab.click("Add steps after step 1")
  tab.click(junction("South Fork"))
  tab.click("Undo")
  tab.click(junction("Cedar Swamp"))
  expect steps(tab)[..3]
    == ["County Yard to Old Mill", "Old Mill to Cedar Swamp", "Old Mill to Miller Farm"]
}

// The step that new ones will follow. Each of Lakeside's reads differently.
fn chosen_step(tab: BrowserTab) -> List<Text> {
  tab.texts(css(".line:has([aria-pressed=true]) small"))
}

// Each of these is made at step 7, or at the gap that follows it.
type Revision = remove | raise_blade | move_up | move_down | close_gap

fn make(tab: BrowserTab, revision: Revision) {
  match revision {
    :remove => tab.click("Remove step 7")
    :raise_blade => tab.type("Blade on step 7", "Drive only")
    :close_gap => tab.click("Close the gap")
    :move_up | :move_down => {
      tab.press_in("Move step 7", "space")
      tab.press(if revision == :move_up { "up" } else { "down" })
      tab.press("space")
    }
  }
}

test "the chosen step stays chosen through any revision near it, and its Undo and Redo" {
  set_time_limit(2m)
  (number, revision) = (each(5..=9), each(Revision.all))
  tab = open_route("Lakeside")
  before = steps(tab)
  tab.click("Add steps after step {number}")
  make(tab, revision)

  expected: Text = match (number, revision) {
    (7, :remove) => before[5]
    (7, :close_gap) => "Courthouse to High School"
    else => before[number - 1]
  }

  expect chosen_step(tab) == [expected]
  tab.click("Undo")
  expect chosen_step(tab) == [before[number - 1]]
  tab.click("Redo")
  expect chosen_step(tab) == [expected]
}

test "new steps go at the end once another tab has revised that route, but not another" {
  (tab, other) = (open_route("Lakeside"), open_route("Highway"))
  tab.click("Add steps after step 8")
  other.click("Remove step 7")
  expect chosen_step(tab) == ["High School to South Fork"]

  other.click("Back")
  go_to_route(other, "Lakeside")
  make(other, each(Revision.all))
  expect chosen_step(tab) == ["Old Mill to County Yard"]
}

test "undoing something other than a step leaves the chosen step chosen" {
  tab = open_route("Lakeside")
  click_each(tab, ["Choose truck", "Assign Truck 5", "Add steps after step 8", "Undo"])

  expect chosen_step(tab) == ["High School to South Fork"]
}

test "a step that's reached by Tab isn't hidden behind the buttons below" {
  tab = open_route("Highway")
  tab.press_in("Remove step 4", "tab")
  expect tab.is_focused("Move step 5") and is_in_view(tab, "Move step 5")
}

test "each of a route's controls is in view when it has the focus, however tall the buttons are" {
  set_time_limit(2m)
  var book = sample.tamarack_county()
  suffix = each("", " Road and the Old Township Line Crossing")
  for id, place in copy book.roads.junctions {
    book.update_junction(id, Junction { ..place, name: place.name + suffix })
  }

  tab = open_book(book)
  tab.resize(1280, each(600, 800))
  go_to_route(tab, "West Farms")
  tab.focus("Back")
  while not tab.is_focused(role(:button, "Remove step 10")) {
    tab.press("tab")
    expect tab.bounding_box(css(":focus")).y < tab.bounding_box(css(".next-turn")).y
  }
}
