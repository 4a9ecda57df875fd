// Adds, changes or deletes a truck.
import ../rules/truck { Truck, TruckId }
import ../rules/units { Weight, pounds_in }
import ../store
import ../words
import ./form_dialog { DeleteButton, FormDialog, NameField }
import ./number_field { NumberField, weight_hint }

pub view TruckForm(id: TruckId?) {
  live original = if id is some(known) { store.book.trucks.get(known) } else { none }
  var name: Text = @original?.name else ""
  var empty_weight: Weight? = @original?.empty_weight
  var hopper: Weight? = @original?.hopper
  live form = form_dialog.submitter()

  fn entered() -> Truck? {
    Truck { name: @name.trim(), empty_weight: try @empty_weight, hopper: try @hopper }
  }

  fn save() {
    truck = entered() else return
    @form.submit(book => match id {
      some(known) => book.update_truck(known, truck.name, truck.empty_weight, truck.hopper)
      none => _ = book.add_truck(truck)
    })
  }

  <FormDialog
    title={if id is none { "Add a truck" } else { "Truck details" }}
    form={@form}
    on.save={save()}
  >
    view other_buttons() {
      if id is some(known) {
        <DeleteButton on.click={@form.submit(book => book.remove_truck(known))}/>
      }
    }
    <NameField name={edit @name}/>
    <div class="pair">
      <NumberField
        label="Empty weight in tons"
        name="empty"
        hint={weight_hint}
        inputmode="decimal"
        value={edit @empty_weight}
      />
      <NumberField
        label="Salt hopper in tons"
        name="hopper"
        hint={weight_hint}
        inputmode="decimal"
        value={edit @hopper}
      />
    </div>
    if entered() is some(truck) {
      <p class="muted">
        "With {words.pounds(pounds_in(truck.hopper))} of salt, it weighs {words.tons(truck.loaded(0).weight())}."
      </p>
    }
  </FormDialog>
}
