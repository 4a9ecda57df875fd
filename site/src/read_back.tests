// Reads each screen back, and compares it with the rules' own answers for the book that's open.
import test_tabs { BrowserTab, css, role }
import ./dispatcher { go_to_route, open_book }
import ./rough_county { rough_county }
import ./rules/book { Book }
import ./rules/changes { Change, Trip, changed }
import ./rules/clock
import ./rules/continuity
import ./rules/coverage
import ./rules/detours
import ./rules/lateness
import ./rules/roads { Direction, SegmentId }
import ./rules/route { Route, Step }
import ./rules/salt
import ./rules/spares
import ./rules/units { pounds_in }
import ./wording { oldest_first, pounds, tons, way }

with test_tabs

// The rows of all of the table's pages.
fn rows(tab: BrowserTab, within: Str = ".panel-body") -> List<Text> {
  var found = tab.texts(css("{within} tbody tr:has(button)"))
  next_page = css("{within} [aria-label='Next page']")
  while tab.is_visible(next_page) and tab.is_enabled(next_page) {
    tab.click(next_page)
    found += tab.texts(css("{within} tbody tr"))
  }

  found
}

fn expect_findings(tab: BrowserTab, book: Book) {
  uncovered = coverage.uncovered_lanes(book)
  lateness.Clearing { passes, late } = lateness.clearing(book)
  count = uncovered.size
    + late.size
    + book.routes.values().sum(route => wording.problems(book, route).size)
  expect tab.texts(role(:tab))[0] == if count == 0 { "Findings" } else { "Findings {count}" }
  expect tab.texts(css(".figures dd")) == [
    coverage.percent_cleared(book).map(it => "{it}%") else "–",
    "{coverage.lane_miles(book.roads, uncovered)}",
    "{coverage.lane_miles(book.roads, late)}",
    pounds(salt.for_all_routes(book)),
  ]

  troubled = oldest_first(book).filter(route => not wording.problems(book, route).is_empty())
  expect tab.texts(css(".route-card")) == troubled.map(route => wording.card(book, route))
  expect rows(tab, within: ".missed-lanes") == uncovered.map(lane => {
    (along, road) = (way(book, lane.segment, lane.direction), book.roads.segments[lane.segment])
    "{road.name}, {along.lane(lane.number)} {along.ends()} {wording.cause(book, lane)} {road.priority.label} {road.length}"
  })

  expect tab.texts(css(".late-lanes h2")) == [
    match late.size {
      0 => "No late lanes"
      1 => "1 late lane"
      else => "{late.size} late lanes"
    },
  ]
  expect rows(tab, within: ".late-lanes") == late.map(lane => {
    (along, road) = (way(book, lane.segment, lane.direction), book.roads.segments[lane.segment])
    (pass, target) = (passes[lane], book.timing.target(road.priority))
    "{road.name}, {along.lane(lane.number)} {along.ends()} Cleared by {book.routes[pass.route].name} {pass.minute} {target} {road.priority.label}"
  })
}

fn expect_map(tab: BrowserTab, book: Book) {
  lateness.Clearing { passes, late } = lateness.clearing(book)
  stripes = coverage.all_lanes(book.roads).map(lane => {
    along = way(book, lane.segment, lane.direction)
    look: Text = match passes.get(lane) {
      some(pass) => ":not(.uncovered)[data-color={book.routes[pass.route].color.name}]"
      none => ".uncovered:not([data-color])"
    }

    mark = if late.has(lane) { ":has(.late-mark)" } else { ":not(:has(.late-mark))" }
    ".lane{look}{mark}[aria-label='{along.road}, {along.ends()}, {along.lane(lane.number)}']"
  })

  expect tab.count(css(stripes.join(","))) == stripes.size
    and tab.count(css(".lane")) == stripes.size

  sheds = book.roads.junctions.values().filter(it => it.has_salt_shed)
  expect tab.count(css(".junction.shed")) == sheds.size
  expect sheds.all(it => tab.count(css(".junction.shed[aria-label='{it.name}']")) == 1)
  expect tab.texts(css(".bridge-sign"))
    == book.roads.segments.filter_map((_, road) => road.bridge_limit.map(it => tons(it)))

  var flags = List<Text>()
  for _, route in book.routes {
    for (_, fault) in continuity.faults(book.roads, route) {
      if fault is :gap(_, _) { flags.push("Gap") }
    }

    if wording.shortage(book, route) is not none { flags.push("Out of salt") }
  }

  expect tab.texts(css(".flag")) == flags
}

fn expect_lists(tab: BrowserTab, book: Book) {
  tab.click("Routes")
  expect tab.texts(css(".route-card")) == oldest_first(book).map(route => wording.card(book, route))

  tab.click("Roads")
  roads = book.roads.segments.map((id, road) => {
    limit = road.bridge_limit.map(it => " {tons(it)}") else ""
    "{road.name} {way(book, id, :forward).ends()} {road.priority.label} {road.length}{limit}"
  })

  expect rows(tab).sorted() == roads.sorted()

  tab.click("Junctions")
  junctions = book.roads.junctions.map((id, junction) => {
    shed = if junction.has_salt_shed { " Salt shed" } else { "" }
    "{junction.name}{shed} {book.roads.segments.count((_, it) => it.from == id or it.to == id)}"
  })

  expect rows(tab).sorted() == junctions.sorted()

  tab.click("Trucks")
  trucks = book.trucks.map((id, truck) => {
    idle = if truck.is_retired { "Retired" } else { "Spare" }
    duty: Text = book.routes.values().first_where(route => route.truck == id)?.name else idle
    verb = if truck.is_retired { "Restore" } else { "Retire" }
    "{truck.name} {duty} {tons(truck.empty_weight + truck.hopper)} {tons(truck.hopper)} {verb}"
  })

  expect rows(tab).sorted() == trucks.sorted()
}

fn expect_route(tab: BrowserTab, book: Book, route: Route) {
  roads = book.roads
  go_to_route(tab, route.name)
  expect tab.texts(css("header.panel-heading")) == [
    "{route.name} From {roads.junctions[route.start].name}, spreading {route.salt_rate} lb a lane-mile",
  ]
  expect tab.texts(css(".figures > div")) == [
    "Length {route.length(roads)} mi",
    "Blade down {route.plowed_length(roads)} mi",
    "Salt {pounds(salt.total(roads, route))}",
    "Time {wording.time(book, route)}",
  ]
  expect tab.texts(css(".speeds")) == [wording.speeds(route)]
  expect tab.texts(css(".heap")) == wording.heap(route)

  expect_truck_card(tab, book, route)
  expect_steps(tab, book, route)
  expect_turns(tab, book, route)
  expect_driver_sheet(tab, book, route)
  expect_spares(tab, book, route)
  tab.click("Back")
}

fn expect_truck_card(tab: BrowserTab, book: Book, route: Route) {
  shown = tab.texts(css(".truck-card :is(strong, small, b, .problem)"))
  truck = book.truck_on(route) else {
    expect shown == ["No truck is assigned, so it clears nothing."]
    return
  }

  left = pounds_in(truck.hopper + route.heap) - salt.load_needed(book.roads, route)
  caption = if left < 0 {
    "The hopper falls {pounds(-left)} short"
  } else {
    "The hopper's lowest is {pounds(left)}"
  }

  chart: List<Text> = if route.steps.is_empty() { [] } else { [caption] }
  expect shown
    == ["{truck.name}", wording.load(route, truck)] + chart + wording.salt_warning(book, route)
}

fn late_steps(book: Book) -> List<Step> {
  lateness.clearing(book).late.map(it => it.plowing_step())
}

fn expect_steps(tab: BrowserTab, book: Book, route: Route) {
  faults = continuity.faults(book.roads, route)
  expect tab.texts(css("div.problem button")).first()
    == faults.first().map(it => "Show step {it.0 + 1}")

  (legs, late) = (clock.legs(book, route), late_steps(book))
  var lines = List<Text>()
  for at, step in route.steps {
    along = way(book, step.segment, step.direction)
    lines += faults.filter(it => it.0 == at).map(it => wording.fault(book, route, at, it.1))
    if at > 0 and along.from.has_salt_shed { lines.push("Refill at {along.from.name}") }
    blade: Text = match step.blade {
      :up => "Drive only"
      :down(lane) if lane > along.lanes => "No lane {lane}"
      :down(_) if along.lanes == 1 => "Plow"
      :down(lane) => "Plow lane {lane}"
    }

    done = "Done at {legs[at].minute} min" + if late.has(step) { " Late" } else { "" }
    lines.push("{at + 1} {along.road} {along.ends()} {done} {blade}")
    if wording.shortage(book, route)?.position == at {
      lines.push("The salt runs out on this step.")
    }
  }

  expect tab.texts(css(".step > *")).map(it => it.replace(" Close the gap", "")) == lines
  expect tab.count("Close the gap") == faults.count(it => it.1 is :gap(_, _))
  expect tab.texts(css(".step-number")) == List.filled_by(route.steps.size, at => "{at + 1}")
}

fn expect_turns(tab: BrowserTab, book: Book, route: Route) {
  here = book.roads.junctions[continuity.last_junction(book.roads, route)]
  ways = book.roads.segments.keys().flat_map(id => Direction.all.map(it => way(book, id, it)))
  expect tab.texts(css(".next-turn button"))
    == ways.filter(it => it.from == here and it.lanes > 0).map(it => "To {it.to.name}")
}

fn expect_driver_sheet(tab: BrowserTab, book: Book, route: Route) {
  tab.click("Driver's sheet")
  expect tab.texts(css("dialog :is(h2, p)"))
    == [
      "{route.name} · {wording.truck_name(book, route)}",
      "{route.length(book.roads)} mi, with {pounds(salt.total(book.roads, route))} of salt at {route.salt_rate} lb a lane-mile. Lane 1 is at the shoulder."
        + " The route takes {wording.time(book, route)}. {wording.speeds(route)}",
    ]
      + wording.heap(route)
      + wording.problems(book, route)

  (legs, late) = (clock.legs(book, route), late_steps(book))
  var directions = List<Text>()
  for at, step in route.steps {
    directions += wording.crossing(book, route, at)
    along = way(book, step.segment, step.direction)
    blade: Text = if step.blade is :down(lane) { "Plow lane {lane}" } else { "Drive only" }
    mark = if late.has(step) { " Late." } else { "" }
    refill = if at > 0 and along.from.has_salt_shed { " Refill first." } else { "" }
    bridge =
      book.roads.segments[step.segment].bridge_limit.map(it => " Bridge, {tons(it)}.") else ""
    directions.push(
      "{at + 1} {route.miles_before(book.roads, at)} {along.road}, {along.heading} {along.ends()} {blade} {legs[at].minute}{mark}{refill}{bridge}"
    )
  }

  expect tab.texts(css("dialog tbody tr:is(.crossing, :has(small))")) == directions
  tab.click("Close")
}

fn expect_spares(tab: BrowserTab, book: Book, route: Route) {
  tab.click("Choose truck")
  candidates = spares.candidates(book, route)
  needed = salt.load_needed(book.roads, route) - pounds_in(route.heap)
  expect tab.is_visible(
    if route.heap > 0 and needed <= 0 {
      "The heap alone is enough for {route.name}, so any hopper will do."
    } else {
      "{route.name} needs a hopper that holds {pounds(needed)}."
    }
  )
  expect tab.is_visible(css("dialog .alert")) == not candidates.any(it => it.fit is :fits)
  expect tab.texts(css(".spares li")) == candidates.map(candidate => {
    truck = book.trucks[candidate.truck]
    verdict: Text = match candidate.fit {
      :fits => "Can take it Assign {truck.name}"
      :short_of_salt(short) => "Runs out of salt at mile {short.mile} Assign {truck.name}"
      :too_heavy(bridge) => "Too heavy for the bridge on {book.roads.segments[bridge].name}"
    }

    "{truck.name} {wording.load(route, truck)} {verdict}"
  })

  tab.click("Cancel")
}

fn expect_segment(tab: BrowserTab, book: Book, id: SegmentId) {
  (road, ends) = (book.roads.segments[id], way(book, id, :forward).ends())
  tab.click("Roads")
  tab.type("Search roads", "{road.name} {ends}")
  row = tab.texts(css("tbody td:first-child")).find("{road.name} {ends}") else panic("not listed")
  tab.click(css("tbody tr:nth-child({row + 1}) button"))
  expect tab.texts(css(".panel-heading > div")) == ["{road.name} {ends}"]
  expect tab.texts(css(".figures dd")) == [
    "{road.length} mi",
    "{road.priority.label}",
    road.bridge_limit.map(it => tons(it)) else "None",
  ]

  followers = oldest_first(book).filter(route => route.steps.any(step => step.segment == id))
  expect tab.texts(css(".route-card")) == followers.map(route => wording.card(book, route))
  expect tab.texts(css(".lane-card"))
    == coverage.lanes_of(id, road).map(lane => lane_card(book, lane))
  tab.click("Back")
}

fn lane_card(book: Book, lane: coverage.Lane) -> Text {
  name = way(book, lane.segment, lane.direction).lane(lane.number)
  title = name[..1].upper_ascii() + name[1..]
  lateness.Clearing { passes, late } = lateness.clearing(book)
  var status = wording.cause(book, lane)
  var no_offer = "No route has a truck that can get here and back."
  if passes.get(lane) is some(pass) {
    status = "Cleared by {book.routes[pass.route].name} at minute {pass.minute}"
    if not late.has(lane) { return "{title} {status}" }

    status += " Late. Its target is {book.timing.target(book.roads.segments[lane.segment].priority)} min."
    no_offer = "No route has a detour that would clear it on time."
  }

  var offers = detours.offers(book, lane).map(offer => {
    extra: Text = if offer.extra == 0 { "No extra miles" } else { "{offer.extra} mi more" }
    warning = if offer.is_short_of_salt { " Short of salt" } else { "" }
    verdict = if offer.is_late { "late" } else { "on time" }
    harm: Text = match offer.made_late {
      0 => "no on-time lane"
      1 => "1 on-time lane"
      else => "{offer.made_late} on-time lanes"
    }

    "Add to {book.routes[offer.route].name} {extra}{warning} Clears it at minute {offer.minute}, {verdict}. Makes {harm} late."
  })

  offers.truncate(3)
  if offers.is_empty() { offers.push(no_offer) }
  "{title} {status} {offers.join(" ")}"
}

test "the map, the findings and the lists have the rules' answers" {
  book = rough_county()
  tab = open_book(book)
  expect_map(tab, book)
  expect_findings(tab, book)
  expect_lists(tab, book)
}

test "no row is lost from a table that has several pages" {
  var edits = List<Change>()
  for number in 0..20 {
    edits += [
      Change.add_junction(i8(number), -20),
      :add_segment(0, u8(number), 99, :collector),
      :add_truck(50, u8(number)),
      :retire(u8(number), none),
    ]
  }

  book = changed(rough_county(), edits)
  tab = open_book(book)
  expect tab.is_enabled("Next page")
  expect_findings(tab, book)
  expect_lists(tab, book)
}

test "no late lane is lost from a list that has several pages" {
  book = changed(rough_county(), [Change.set_timing(0, 1, 2, 3, 2)])
  tab = open_book(book)
  expect tab.is_enabled(css(".late-lanes [aria-label='Next page']"))
  expect_findings(tab, book)
  expect_map(tab, book)
}

test "each route's panel, driver's sheet and spares have the rules' answers" {
  set_time_limit(2m)
  book = rough_county()
  tab = open_book(book)
  for _, route in book.routes { expect_route(tab, book, route) }
}

test "each segment's lanes and detours have the rules' answers" {
  set_time_limit(2m)
  book = rough_county()
  tab = open_book(book)
  for id, _ in book.roads.segments { expect_segment(tab, book, id) }
}

test "a route of 101 steps, most of which follow a gap, has the rules' answers" {
  set_time_limit(2m)
  trips = List.filled(90, Trip { segment: 10, direction: :backward, lane: 8 })
  book = changed(rough_county(), [Change.add_steps(3, trips)])
  expect_route(open_book(book), book, book.routes.values()[3])
}

type Screen = findings | lists | route(u8) | segment(u8)

test "any screen of a generated book has the rules' answers" (screen: Screen, edits: List<Change>) {
  set_time_limit(2m)
  book = changed(rough_county(), edits)
  tab = open_book(book)
  (routes, segments) = (book.routes.values(), book.roads.segments.keys())
  expect_map(tab, book)
  match screen {
    :route(number) if not routes.is_empty() =>
      expect_route(tab, book, routes[Int(number) % routes.size])
    :segment(number) if not segments.is_empty() =>
      expect_segment(tab, book, segments[Int(number) % segments.size])
    :lists => expect_lists(tab, book)
    else => expect_findings(tab, book)
  }
}
