// The table of lanes that are cleared after their targets, by priority and then latest first.
import ../book_findings
import ../rules/lateness
import ../store
import ./lane_table { LaneTable }
import ./parts { PriorityBadge }

pub view LateLanes() {
  live rows = book_findings.late.map(lane => {
    route = store.book.routes[book_findings.passes[lane].route]
    lane_table.row(lane, "Cleared by {route.name}")
  })

  live columns = [
    lane_table.column("minute", "Minute", numeric: true),
    lane_table.column("target", "Target", numeric: true),
  ]

  <LaneTable label="Late lanes" rows={@rows} columns={@columns}>
    view figure(lane, field) {
      pass = book_findings.passes.get(lane) else return
      priority = store.book.roads.segments.get(lane.segment)?.priority else return
      if field == "minute" {
        "{pass.minute}"
      } else {
        <div>"{lateness.target_of(store.book, lane)}"</div>
        <PriorityBadge priority={priority}/>
      }
    }
  </LaneTable>
}
