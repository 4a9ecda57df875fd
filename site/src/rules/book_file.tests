import ./book { Book }
import ./changes { Change, changed }
import ./village { medium, plow, river_road, village_with }

const numeric = ascii_set("0123456789.")

// Where each number in the text starts.
fn number_starts(text: Str) -> List<Int> {
  var starts = List<Int>()
  for at in 1..text.size {
    if numeric.has(text[at]) and not numeric.has(text[at - 1]) { starts.push(at) }
  }

  starts
}

test "with any one number at an extreme, a file is refused or can still be added to" {
  (village, _) = village_with([plow(river_road, :forward)], medium)
  text = json.encode(village)
  expect parse(text).map(it => Book.from_saved(it)) == village

  start = each(number_starts(text))
  extreme = each(Int.min_value(), -1, 0, 100_000, Int.max_value() - 1, Int.max_value())
  opened = parse("{text[..start]}{extreme}{text[text.bytes.skip(start, numeric)..]}") else return

  book = changed(Book.from_saved(opened), [
    Change.add_junction(0, 0), :add_segment(0, 1, 9, :local), :split(0, 9), :add_truck(9, 9),
    :add_route(0, :teal),
  ])
  expect (book.roads.junctions.size, book.roads.segments.size) == (5, 5)
  expect (book.trucks.size, book.routes.size) == (4, 2)
}
