// Adds, changes or deletes a route. Its steps and its truck are changed in its panel.
import ../navigation
import ../rules/book { Book }
import ../rules/roads { JunctionId }
import ../rules/route { Color, Route, RouteId, SaltRate, Speed }
import ../store
import ./form_dialog { DeleteButton, FormDialog, JunctionField, NameField }
import ./number_field { NumberField }

// A new route starts at a salt shed if there is one, in the color that's been used least.
fn blank_route(book: Book) -> Route {
  junctions = book.roads.junctions.keys()
  start = junctions.min_by(id => not book.roads.junctions[id].has_salt_shed) else JunctionId(0)
  color = Color.all.min_by(it => book.routes.count((_, route) => route.color == it)) else :blue
  Route { name: "", start, color }
}

pub view RouteForm(id: RouteId?) {
  var draft = if id is some(known) { store.book.routes[known] } else { blank_route(store.book) }
  live form = form_dialog.submitter()

  fn save() {
    route = Route { ..@draft, name: @draft.name.trim() }
    @form.submit(book => match id {
      some(known) => book.update_route(known, route)
      none => navigation.open(:route(book.add_route(route)))
    })
  }

  // Unlike the other forms, this one gives the reason for a refused Delete as a notice.
  fn delete(known: RouteId) {
    if store.attempt(book => book.remove_route(known)) { navigation.close_dialog() }
  }

  <FormDialog
    title={if id is none { "Add a route" } else { "Route details" }}
    form={@form}
    on.save={save()}
  >
    view other_buttons() {
      if id is some(known) { <DeleteButton on.click={delete(known)}/> }
    }
    <NameField name={edit @draft.name}/>
    <div class="pair">
      <JunctionField label="Starts at" junction={edit @draft.start}/>
      <NumberField
        label="Salt in lb per lane-mile"
        name="rate"
        hint="Takes 0 to 2000 pounds, in whole numbers."
        inputmode="numeric"
        value={edit @draft.salt_rate}
      />
    </div>
    <NumberField
      label="Heap in tons"
      name="heap"
      hint="Takes 0 to 3 tons, to a tenth."
      inputmode="decimal"
      value={edit @draft.heap}
    />
    <div class="pair">
      <SpeedField label="Plowing speed in mph" name="plowing" speed={edit @draft.plowing_speed}/>
      <SpeedField label="Driving speed in mph" name="driving" speed={edit @draft.driving_speed}/>
    </div>
    <fieldset>
      <legend>"Color on the map"</legend>
      <div class="row swatches">
        for color in Color.all {
          <input
            type="radio"
            name="color"
            aria-label={color.name}
            data-color={color}
            checked={@draft.color == color}
            on.change={@draft.color = color}
          />
        }
      </div>
    </fieldset>
  </FormDialog>
}

view SpeedField(label: Str, name: Literal, edit speed: Speed) {
  <NumberField
    label={label}
    name={name}
    hint="Takes 5 to 60 mph, in whole numbers."
    inputmode="numeric"
    value={edit @speed}
  />
}
