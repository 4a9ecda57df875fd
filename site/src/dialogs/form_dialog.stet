// What all the forms have in common.
import widgets/dialog
import ../navigation
import ../rules/refusal { Refusal }
import ../rules/roads { JunctionId }
import ../store

// `required` alone would take a field that holds only spaces.
pub const not_blank = `.*\S.*`

// `refusal` is why the book turned down the last try, if it did. A click outside doesn't close the
// dialog, so a slip of the mouse loses no typing.
pub view FormDialog(
  title: Str,
  accept: Str = "Save",
  refusal: Refusal?,
  children: view(),
  on.save,
  other_buttons: view(),
) {
  <dialog.AlertDialog aria-label={title} on.close={navigation.close_dialog()}>
    <form on.submit={on.save()}>
      <h2>{title}</h2>
      children()
      if refusal is some(reason) {
        <p class="alert danger" role="alert">{reason.explain()}</p>
      }
      <footer>
        other_buttons()
        <button type="button" class="end" on.click={navigation.close_dialog()}>"Cancel"</button>
        <button class="primary">{accept}</button>
      </footer>
    </form>
  </dialog.AlertDialog>
}

pub view NameField(label: Str = "Name", edit name: Text) {
  <label>
    {label} <input
      required
      autofocus
      maxlength="60"
      pattern={not_blank}
      title="A name can't be blank."
      value={edit @name}
    />
  </label>
}

pub view JunctionField(label: Str, edit junction: JunctionId) {
  live choices = store.book.roads.junctions.map((id, it) => (it.name, Int(id))).sorted()

  <label>
    {label}
    <select value={Int(@junction)} on.change={@junction = JunctionId(value)}>
      for (name, number) in @choices key number { <option value={number}>{name}</option> }
    </select>
  </label>
}

pub view DeleteButton(...button) {<button type="button" class="ghost danger" ...>"Delete"</button>}
