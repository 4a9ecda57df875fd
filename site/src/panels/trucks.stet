// The fleet.
import fields
import icons { Icon }
import extra/data_table
import ../navigation
import ../rules/book { Book }
import ../rules/route { Color }
import ../rules/truck { Truck, TruckId }
import ../rules/units { Tons }
import ../store
import ../words
import ./parts { Heading }

pub data Row is fields.Fields {
  id: TruckId,
  name: Text,
  loaded: Tons,
  hopper: Tons,
  duty: Text,
  color: Color?,
  is_retired: Bool,
}

fn row_of(book: Book, id: TruckId, truck: Truck) -> Row {
  route = book.route_of(id).map(route_id => book.routes[route_id])
  Row {
    id,
    name: truck.name,
    loaded: truck.loaded(0).weight(),
    hopper: truck.hopper,
    duty: route?.name else if truck.is_retired { "Retired" } else { "Spare" },
    color: route?.color,
    is_retired: truck.is_retired,
  }
}

pub view Trucks() {
  live rows = store.book.trucks.map((id, truck) => row_of(store.book, id, truck))
  live columns = [
    data_table.column("name", "Truck", cell_class: "wrap"),
    data_table.column("loaded", "Loaded"),
    data_table.column("hopper", "Salt"),
    data_table.actions_column("Service", width: 84),
  ]
  live table = data_table.table(@rows, row => "{row.id}", @columns, default_sort: "name")

  <Heading
    title="Fleet"
    subtitle="Bridges judge a truck by its loaded weight, plus any heap on its route."
  >
    <button class="primary" on.click={navigation.open_dialog(:truck_form(none))}>
      <Icon name={icons.plus}/>"New truck"
    </button>
  </Heading>
  <data_table.Table table={@table} label="Fleet" empty="There are no trucks yet." cards={false}>
    view cell(row, field) {
      match field {
        "name" => <NameAndDuty row={row}/>
        "loaded" => "{words.tons(row.loaded)}"
        "hopper" => "{words.tons(row.hopper)}"
        else => <ServiceButton row={row}/>
      }
    }
  </data_table.Table>
  if @table.page_count > 1 { <data_table.Footer table={@table}/> }
}

view NameAndDuty(row: Row) {
  <button
    class="link"
    aria-label="Edit {row.name}"
    on.click={navigation.open_dialog(:truck_form(row.id))}
  >
    {row.name}
  </button>
  <small class="detail" class.dotted={row.color is not none} data-color={row.color}>
    {row.duty}
  </small>
}

view ServiceButton(row: Row) {
  live verb = if row.is_retired { "Restore" } else { "Retire" }

  fn press() {
    if row.is_retired {
      _ = store.attempt(book => book.return_to_service(row.id))
    } else {
      navigation.open_dialog(:retirement(row.id))
    }
  }

  <button class="small" aria-label="{@verb} {row.name}" on.click={press()}>{@verb}</button>
}
