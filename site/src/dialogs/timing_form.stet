// Changes the book's targets and its loading time.
import ../rules/timing { Target }
import ../store
import ./form_dialog { FormDialog }
import ./number_field { NumberField }

pub view TimingForm() {
  var draft = store.book.timing
  live form = form_dialog.submitter()

  <FormDialog
    title="Targets and loading time"
    form={@form}
    on.save={@form.submit(book => book.set_timing(@draft))}
  >
    view other_buttons() {}
    <p class="muted">
      "A target is how many minutes after the trucks leave a lane has to be clear."
    </p>
    <div class="pair">
      <TargetField label="Emergency target" name="emergency" target={edit @draft.emergency}/>
      <TargetField label="Arterial target" name="arterial" target={edit @draft.arterial}/>
      <TargetField label="Collector target" name="collector" target={edit @draft.collector}/>
      <TargetField label="Local target" name="local" target={edit @draft.local}/>
    </div>
    <NumberField
      label="Loading time in minutes a ton"
      name="loading"
      hint="Takes 0 to 30 minutes, in whole numbers."
      inputmode="numeric"
      value={edit @draft.loading}
    />
  </FormDialog>
}

view TargetField(label: Str, name: Literal, edit target: Target) {
  <NumberField
    label={label}
    name={name}
    hint="Takes 1 to 1440 minutes, in whole numbers."
    inputmode="numeric"
    value={edit @target}
  />
}
