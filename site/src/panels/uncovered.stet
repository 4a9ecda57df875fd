// The table of lanes that nobody clears, with the most urgent first.
import fields
import extra/data_table
import ../book_findings
import ../navigation
import ../rules/book { Book }
import ../rules/coverage { Lane }
import ../rules/roads { Priority, SegmentId }
import ../rules/units { Miles }
import ../store
import ../words
import ./parts { PriorityBadge }

pub data Row is fields.Fields {
  segment: SegmentId,
  road: Text,
  lane: Text,
  ends: Text,
  cause: Text,
  priority: Priority,
  miles: Miles,
}

fn row_of(book: Book, lane: Lane) -> Row {
  segment = book.roads.segments[lane.segment]
  Row {
    segment: lane.segment,
    road: segment.name,
    lane: words.lane(book.roads, lane),
    ends: words.ends(book.roads, lane.segment, direction: lane.direction),
    cause: words.cause(book, lane),
    priority: segment.priority,
    miles: segment.length,
  }
}

pub view UncoveredLanes() {
  live rows = book_findings.uncovered.map(lane => row_of(store.book, lane))
  live columns = [
    data_table.column("road", "Lane", sortable: false, cell_class: "wrap"),
    data_table.column("priority", "Priority", sortable: false),
    data_table.column("miles", "Miles", sortable: false),
  ]
  live table = data_table.table(@rows, row => "{row.segment} {row.lane}", @columns)

  <data_table.Table table={@table} label="Lanes nobody clears" cards={false}>
    view cell(row, field) {
      match field {
        "road" => {
          <button class="link" on.click={navigation.open(:segment(row.segment))}>
            "{row.road}, {row.lane}"
          </button>
          <small class="detail">{row.ends}</small>
          <small class="detail">{row.cause}</small>
        }
        "priority" => <PriorityBadge priority={row.priority}/>
        else => "{row.miles}"
      }
    }
  </data_table.Table>
  if @table.page_count > 1 { <data_table.Footer table={@table}/> }
}
