// The table of lanes that nobody clears, with the most urgent first.
import ../book_findings
import ../store
import ../words
import ./lane_table { LaneTable }
import ./parts { PriorityBadge }

pub view UncoveredLanes() {
  live rows =
    book_findings.uncovered.map(lane => lane_table.row(lane, words.cause(store.book, lane)))
  live columns = [
    lane_table.column("priority", "Priority"),
    lane_table.column("miles", "Miles", numeric: true),
  ]

  <LaneTable label="Lanes nobody clears" rows={@rows} columns={@columns}>
    view figure(lane, field) {
      segment = store.book.roads.segments.get(lane.segment) else return
      if field == "priority" {
        <PriorityBadge priority={segment.priority}/>
      } else {
        "{segment.length}"
      }
    }
  </LaneTable>
}
