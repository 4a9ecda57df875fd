// Adds, changes or deletes a junction.
import ../navigation
import ../rules/refusal { Refusal }
import ../rules/roads { Junction, JunctionId, Place }
import ../rules/units { Miles }
import ../store
import ./form_dialog { DeleteButton, FormDialog, NameField }
import ./number_field { NumberField }

type Offset = Miles where -1000 <= it <= 1000, "Give from -1,000 to 1,000 miles."

const offset_hint = "Takes -1000 to 1000 miles, to a hundredth."

pub view JunctionForm(id: JunctionId?, initial: Junction) {
  var draft = initial
  var east: Offset = Miles.units(initial.place.x)
  var south: Offset = Miles.units(initial.place.y)
  var refusal: Refusal? = none

  fn save() {
    place = Place { x: @east.units, y: @south.units }
    junction = Junction { ..@draft, name: @draft.name.trim(), place }
    store.change(book => match id {
      some(known) => book.update_junction(known, junction)
      none => _ = book.add_junction(junction)
    })

    navigation.close_dialog()
  }

  fn delete(known: JunctionId) {
    store.change(book => book.remove_junction(known))
    navigation.close_dialog()
  }

  <FormDialog
    title={if id is none { "Add a junction" } else { "Junction details" }}
    refusal={@refusal}
    on.save={save() catch reason { @refusal = reason }}
  >
    view other_buttons() {
      if id is some(known) {
        <DeleteButton on.click={delete(known) catch reason { @refusal = reason }}/>
      }
    }
    <NameField name={edit @draft.name}/>
    <label><input type="checkbox" checked={edit @draft.has_salt_shed}/>"Has a salt shed"</label>
    <div class="pair">
      <NumberField
        label="Miles east on the map"
        name="east"
        hint={offset_hint}
        required
        value={edit @east}
      />
      <NumberField
        label="Miles south on the map"
        name="south"
        hint={offset_hint}
        required
        value={edit @south}
      />
    </div>
    <p class="muted">
      "Moving a junction changes the drawing, and can change its roads' compass directions too, as on a driver's sheet. It changes no segment's length."
    </p>
  </FormDialog>
}
