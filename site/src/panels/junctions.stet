// The table of junctions.
import fields
import icons { Icon }
import extra/data_table
import ../navigation
import ../rules/roads { Junction, JunctionId, Place, Roads }
import ../store
import ./parts { Heading }

pub data Row is fields.Fields { id: JunctionId, name: Text, has_salt_shed: Bool, segments: Int }

fn row_of(roads: Roads, id: JunctionId, junction: Junction) -> Row {
  segments = roads.segments.count((_, segment) => segment.meets(id))
  Row { id, name: junction.name, has_salt_shed: junction.has_salt_shed, segments }
}

// A junction that isn't added on the map starts out two miles east of all the others.
fn vacant_place(roads: Roads) -> Place {
  last = roads.junctions.values().max_by(it => it.place.x)?.place else return Place { x: 0, y: 0 }
  Place.nearest(F64(last.x) + 200.0, F64(last.y))
}

pub view Junctions() {
  live rows =
    store.book.roads.junctions.map((id, junction) => row_of(store.book.roads, id, junction))
  live columns = [
    data_table.column("name", "Junction", cell_class: "wrap"),
    data_table.column("has_salt_shed", "Salt"),
    data_table.column("segments", "Segments"),
  ]
  live table = data_table.table(@rows, row => "{row.id}", @columns, default_sort: "name")

  <Heading title="Junctions" subtitle="Trucks refill at those with a salt shed.">
    <button
      class="primary"
      on.click={navigation.open_dialog(:new_junction(vacant_place(store.book.roads)))}
    >
      <Icon name={icons.plus}/>"New junction"
    </button>
  </Heading>
  <data_table.Search table={@table} label="Search junctions"/>
  <data_table.Table
    table={@table}
    label="All junctions"
    empty="There are no junctions yet."
    cards={false}
  >
    view cell(row, field) {
      match field {
        "name" => <button
          class="link"
          aria-label="Edit {row.name}"
          on.click={navigation.open_dialog(:edit_junction(row.id))}
        >
          {row.name}
        </button>
        "has_salt_shed" => if row.has_salt_shed { <span class="badge primary">"Salt shed"</span> }
        else => "{row.segments}"
      }
    }
  </data_table.Table>
  if @table.page_count > 1 { <data_table.Footer table={@table}/> }
}
