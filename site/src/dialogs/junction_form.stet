// Adds, changes or deletes a junction.
import ../rules/roads { Junction, JunctionId, Place }
import ../rules/units { Miles }
import ./form_dialog { DeleteButton, FormDialog, NameField }
import ./number_field { NumberField }

type Offset = Miles where -1000 <= it <= 1000, "Give from -1,000 to 1,000 miles."

const offset_hint = "Takes -1000 to 1000 miles, to a hundredth."

pub view JunctionForm(id: JunctionId?, initial: Junction) {
  var draft = initial
  var east: Offset = Miles.units(initial.place.x)
  var south: Offset = Miles.units(initial.place.y)
  live form = form_dialog.submitter()

  fn save() {
    place = Place { x: @east.units, y: @south.units }
    junction = Junction { ..@draft, name: @draft.name.trim(), place }
    @form.submit(book => match id {
      some(known) => book.update_junction(known, junction)
      none => _ = book.add_junction(junction)
    })
  }

  <FormDialog
    title={if id is none { "Add a junction" } else { "Junction details" }}
    form={@form}
    on.save={save()}
  >
    view other_buttons() {
      if id is some(known) {
        <DeleteButton on.click={@form.submit(book => book.remove_junction(known))}/>
      }
    }
    <NameField name={edit @draft.name}/>
    <label><input type="checkbox" checked={edit @draft.has_salt_shed}/>"Has a salt shed"</label>
    <div class="pair">
      <NumberField label="Miles east on the map" name="east" hint={offset_hint} value={edit @east}/>
      <NumberField
        label="Miles south on the map"
        name="south"
        hint={offset_hint}
        value={edit @south}
      />
    </div>
    <p class="muted">
      "Moving a junction changes the drawing, and can change its roads' compass directions too, as on a driver's sheet. It changes no segment's length."
    </p>
  </FormDialog>
}
