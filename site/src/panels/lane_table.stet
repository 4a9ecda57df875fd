// A table of lanes, in the order given. Its first column names each lane, and opens its segment.
import fields
import extra/data_table { Column }
import ../navigation
import ../rules/coverage { Lane }
import ../store
import ../words

pub data Row is fields.Fields { lane: Lane, name: Text, ends: Text, note: Text }

// `note` goes under the lane's name and its ends.
pub fn row(lane: Lane, note: Str) -> Row {
  roads = store.book.roads
  Row {
    lane,
    name: "{roads.segments[lane.segment].name}, {words.lane(roads, lane)}",
    ends: words.ends(roads, lane.segment, direction: lane.direction),
    note,
  }
}

// A column to follow the first. Its cells are for the caller to draw.
pub fn column(field: Str, label: Str, numeric: Bool = false) -> Column {
  data_table.column(field, label, sortable: false, numeric: numeric, has_data: false)
}

pub view LaneTable(label: Str, rows: List<Row>, columns: [Column], figure: view(Lane, Text)) {
  live all_columns =
    [data_table.column("name", "Lane", sortable: false, cell_class: "wrap")] + columns
  live table = data_table.table(rows, it => "{it.lane.segment} {it.name}", @all_columns)

  <data_table.Table table={@table} label={label} cards={false}>
    view cell(it, field) {
      if field == "name" {
        <button class="link" on.click={navigation.open(:segment(it.lane.segment))}>
          {it.name}
        </button>
        <small class="detail">{it.ends}</small>
        <small class="detail">{it.note}</small>
      } else {
        figure(it.lane, field)
      }
    }
  </data_table.Table>
  if @table.page_count > 1 { <data_table.Footer table={@table}/> }
}
