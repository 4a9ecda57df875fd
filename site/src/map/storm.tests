import test_tabs { css, open_tab, wait }
import ../dispatcher { center, go_to_route, junction, line_ends, open_route, share_along, spot }

with test_tabs

test "a rehearsal shows each hopper's salt, and the lanes that have been plowed" {
  tab = open_tab("/")
  tab.click("Let it snow")

  // That's five miles of plowing. Lakeside drives 3.8 in 6.51 minutes, and then plows 2.29.
  tab.type("Minutes since the trucks left", "12")
  expect tab.texts(css(".gauge")) == ["18,000 lb", "10,000 lb", "9,750 lb", "13,315 lb"]
  expect tab.count(css(".tracks line")) == 7

  // North Ridge has 1.1 of Quarry Road's 4.2 miles left to go at minute 36, which is mile 15.
  tab.type("Minutes since the trucks left", "36")
  share = share_along(tab, css(".plow[data-color=purple] .truck > circle"), "Quarry", "Hospital")
  expect (share - 3.1 / 4.2).abs() < 0.01

  tab.type("Minutes since the trucks left", "75")
  expect tab.texts(css(".gauge"))[1] == "No salt"
}

test "a rehearsal stops when the last truck is done, and leaves four lanes unplowed" {
  tab = open_tab("/")
  tab.set_frame_rate(4)
  tab.click("Let it snow")
  wait(20s)
  expect tab.is_visible("111 of 111 min") and tab.count(css(".tracks line")) == 40
  expect tab.count(css(".tracks .late-mark")) == 3
  tab.click("Play")
  tab.click("Pause")
  wait(5s)
  expect tab.is_visible("0 of 111 min")

  go_to_route(tab, "Highway")
  expect tab.count(css(".plow")) == 0
}

test "a lane is only cleared as far as the truck has got" {
  tab = open_tab("/")
  tab.click("Let it snow")
  tab.type("Minutes since the trucks left", "12")
  expect line_ends(tab, ".tracks[data-color=purple] line:last-of-type").1
    == spot(tab, ".plow[data-color=purple] .truck")
}

test "a route with no truck takes no part in a rehearsal" {
  tab = open_route("Highway")
  tab.click("Choose truck")
  tab.click("Make Truck 11 a spare")
  tab.click("Back")
  tab.click("Let it snow")
  tab.type("Minutes since the trucks left", "12")
  expect tab.count(css(".plow")) == 3 and tab.count(css(".tracks[data-color=blue] line")) == 0

  // The longest is now Lakeside.
  expect tab.attribute("Minutes since the trucks left", "max") == "99"
}

test "a truck waits while it loads" {
  tab = open_tab("/")
  tab.click("Let it snow")
  (shed_x, shed_y) = center(tab, junction("Eastport"))
  var stops = List<Text>()
  for minute in 24..=30 {
    tab.type("Minutes since the trucks left", "{minute}")
    is_loading = tab.texts(css(".plow[data-color=blue] .gauge")) == ["Loading"]
    expect is_loading == (25 <= minute <= 29)
    if is_loading {
      (x, y) = center(tab, css(".plow[data-color=blue] .truck > circle"))
      expect (x - shed_x).abs() < 8.0 and (y - shed_y).abs() < 8.0
      stops.push(spot(tab, ".plow[data-color=blue] .truck"))
    }
  }

  expect Set.of(stops).size == 1
}
