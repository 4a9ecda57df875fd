// The table of lanes that are cleared after their targets, by priority and then latest first.
import fields
import extra/data_table
import ../book_findings
import ../navigation
import ../rules/book { Book }
import ../rules/coverage { Lane }
import ../rules/lateness { Pass }
import ../rules/roads { Priority, SegmentId }
import ../store
import ../words
import ./parts { PriorityBadge }

pub data Row is fields.Fields {
  segment: SegmentId,
  road: Text,
  lane: Text,
  ends: Text,
  route: Text,
  priority: Priority,
  minute: Int,
  target: Int,
}

fn row_of(book: Book, lane: Lane, pass: Pass) -> Row {
  segment = book.roads.segments[lane.segment]
  Row {
    segment: lane.segment,
    road: segment.name,
    lane: words.lane(book.roads, lane),
    ends: words.ends(book.roads, lane.segment, direction: lane.direction),
    route: book.routes[pass.route].name,
    priority: segment.priority,
    minute: pass.minute,
    target: lateness.target_of(book, lane),
  }
}

pub view LateLanes() {
  live rows = book_findings.late.map(lane => row_of(store.book, lane, book_findings.passes[lane]))
  live columns = [
    data_table.column("road", "Lane", sortable: false, cell_class: "wrap"),
    data_table.column("minute", "Minute", sortable: false),
    data_table.column("target", "Target", sortable: false),
  ]
  live table = data_table.table(@rows, row => "{row.segment} {row.lane}", @columns)

  <data_table.Table table={@table} label="Late lanes" cards={false}>
    view cell(row, field) {
      match field {
        "road" => {
          <button class="link" on.click={navigation.open(:segment(row.segment))}>
            "{row.road}, {row.lane}"
          </button>
          <small class="detail">{row.ends}</small>
          <small class="detail">"Cleared by {row.route}"</small>
        }
        "minute" => "{row.minute}"
        else => {
          <div>"{row.target}"</div>
          <PriorityBadge priority={row.priority}/>
        }
      }
    }
  </data_table.Table>
  if @table.page_count > 1 { <data_table.Footer table={@table}/> }
}
