// Reads each screen back, and compares it with the rules' own answers for the book that's open.
import test_tabs { BrowserTab, css, role }
import ./dispatcher { open_book }
import ./rough_county { rough_county }
import ./rules/book { Book }
import ./rules/changes { Change, changed }
import ./rules/continuity
import ./rules/coverage
import ./rules/salt
import ./wording { oldest_first, pounds, tons, way }

with test_tabs

// The rows of all of the table's pages.
fn rows(tab: BrowserTab) -> List<Text> {
  var found = tab.texts(css("tbody tr:has(button)"))
  while tab.is_visible("Next page") and tab.is_enabled("Next page") {
    tab.click("Next page")
    found += tab.texts(css("tbody tr"))
  }

  found
}

fn expect_findings(tab: BrowserTab, book: Book) {
  uncovered = coverage.uncovered_lanes(book)
  count = uncovered.size + book.routes.values().sum(route => wording.problems(book, route).size)
  expect tab.texts(role(:tab))[0] == if count == 0 { "Findings" } else { "Findings {count}" }
  expect tab.texts(css(".figures dd")) == [
    coverage.percent_cleared(book).map(it => "{it}%") else "–",
    "{coverage.lane_miles(book.roads, uncovered)}",
    pounds(salt.for_all_routes(book)),
  ]

  troubled = oldest_first(book).filter(route => not wording.problems(book, route).is_empty())
  expect tab.texts(css(".route-card")) == troubled.map(route => wording.card(book, route))
  expect rows(tab) == uncovered.map(lane => {
    (along, road) = (way(book, lane.segment, lane.direction), book.roads.segments[lane.segment])
    "{road.name}, {along.lane(lane.number)} {along.ends()} {wording.cause(book, lane)} {road.priority.label} {road.length}"
  })
}

fn expect_map(tab: BrowserTab, book: Book) {
  cleared = coverage.cleared_lanes(book)
  stripes = coverage.all_lanes(book.roads).map(lane => {
    along = way(book, lane.segment, lane.direction)
    look: Text = match cleared.get(lane) {
      some(id) => ":not(.uncovered)[data-color={book.routes[id].color.name}]"
      none => ".uncovered:not([data-color])"
    }

    ".lane{look}[aria-label='{along.road}, {along.ends()}, {along.lane(lane.number)}']"
  })

  expect tab.count(css(stripes.join(","))) == stripes.size
    and tab.count(css(".lane")) == stripes.size

  sheds = book.roads.junctions.values().filter(it => it.has_salt_shed)
  expect tab.count(css(".junction.shed")) == sheds.size
  expect sheds.all(it => tab.count(css(".junction.shed[aria-label='{it.name}']")) == 1)
  expect tab.texts(css(".bridge-sign"))
    == book.roads.segments.filter_map((_, road) => road.bridge_limit.map(it => tons(it)))

  var flags = List<Text>()
  for _, route in book.routes {
    for (_, fault) in continuity.faults(book.roads, route) {
      if fault is :gap(_, _) { flags.push("Gap") }
    }

    if wording.shortage(book, route) is not none { flags.push("Out of salt") }
  }

  expect tab.texts(css(".flag")) == flags
}

fn expect_lists(tab: BrowserTab, book: Book) {
  tab.click("Routes")
  expect tab.texts(css(".route-card")) == oldest_first(book).map(route => wording.card(book, route))

  tab.click("Roads")
  roads = book.roads.segments.map((id, road) => {
    limit = road.bridge_limit.map(it => " {tons(it)}") else ""
    "{road.name} {way(book, id, :forward).ends()} {road.priority.label} {road.length}{limit}"
  })

  expect rows(tab).sorted() == roads.sorted()

  tab.click("Junctions")
  junctions = book.roads.junctions.map((id, junction) => {
    shed = if junction.has_salt_shed { " Salt shed" } else { "" }
    "{junction.name}{shed} {book.roads.segments.count((_, it) => it.from == id or it.to == id)}"
  })

  expect rows(tab).sorted() == junctions.sorted()

  tab.click("Trucks")
  trucks = book.trucks.map((id, truck) => {
    idle = if truck.is_retired { "Retired" } else { "Spare" }
    duty: Text = book.routes.values().first_where(route => route.truck == id)?.name else idle
    verb = if truck.is_retired { "Restore" } else { "Retire" }
    "{truck.name} {duty} {tons(truck.empty_weight + truck.hopper)} {tons(truck.hopper)} {verb}"
  })

  expect rows(tab).sorted() == trucks.sorted()
}

test "the map, the findings and the lists have the rules' answers" {
  book = rough_county()
  tab = open_book(book)
  expect_map(tab, book)
  expect_findings(tab, book)
  expect_lists(tab, book)
}

test "no row is lost from a table that has several pages" {
  var edits = List<Change>()
  for number in 0..20 {
    edits += [
      Change.add_junction(i8(number), -20),
      :add_segment(0, u8(number), 99, :collector),
      :add_truck(50, u8(number)),
      :retire(u8(number), none),
    ]
  }

  book = changed(rough_county(), edits)
  tab = open_book(book)
  expect tab.is_enabled("Next page")
  expect_findings(tab, book)
  expect_lists(tab, book)
}
