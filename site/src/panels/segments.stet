// The table of road segments.
import fields
import icons { Icon }
import extra/data_table
import ../navigation
import ../rules/roads { Priority, Roads, Segment, SegmentId }
import ../rules/units { Miles, Weight }
import ../store
import ../words
import ./parts { Heading, PriorityBadge }

pub data Row is fields.Fields {
  id: SegmentId,
  name: Text,
  ends: Text,
  priority: Priority,
  miles: Miles,
  limit: Weight?,
}

fn row_of(roads: Roads, id: SegmentId, segment: Segment) -> Row {
  Row {
    id,
    name: segment.name,
    ends: words.ends(roads, id),
    priority: segment.priority,
    miles: segment.length,
    limit: segment.bridge_limit,
  }
}

pub view Segments() {
  live rows = store.book.roads.segments.map((id, segment) => row_of(store.book.roads, id, segment))
  live columns = [
    data_table.column("name", "Segment", cell_class: "wrap", also_shows: ["ends"]),
    data_table.column("priority", "Priority"),
    data_table.column("miles", "Miles"),
    data_table.column("limit", "Limit"),
  ]
  live table = data_table.table(@rows, row => "{row.id}", @columns, default_sort: "name")

  <Heading title="Road segments" subtitle="Open one to see its lanes, or to split it.">
    <button
      class="primary"
      disabled={store.book.roads.junctions.size < 2}
      on.click={begin_segment()}
    >
      <Icon name={icons.plus}/>"New segment"
    </button>
  </Heading>
  <data_table.Search table={@table} label="Search roads"/>
  <data_table.Table
    table={@table}
    label="Road segments"
    empty="There are no segments yet. Each one joins two junctions."
    cards={false}
  >
    view cell(row, field) {
      match field {
        "name" => {
          <button class="link" on.click={navigation.open(:segment(row.id))}>{row.name}</button>
          <small class="detail">{row.ends}</small>
        }
        "priority" => <PriorityBadge priority={row.priority}/>
        "miles" => "{row.miles}"
        else => if row.limit is some(limit) { "{words.tons(limit)}" }
      }
    }
  </data_table.Table>
  if @table.page_count > 1 { <data_table.Footer table={@table}/> }
}

// The two newest junctions are the likeliest to need joining.
fn begin_segment() {
  ids = store.book.roads.junctions.keys().sorted()
  navigation.open_dialog(:new_segment(ids[ids.size - 2], ids[ids.size - 1]))
}
