// What all the forms have in common.
import widgets/dialog
import ../navigation
import ../rules/book { Book }
import ../rules/refusal { Refusal }
import ../rules/roads { JunctionId }
import ../store
import ./released

// `required` alone would take a field that holds only spaces.
pub const not_blank = `.*\S.*`

// How a form changes the book. Each form has one of these, and gives it to its FormDialog.
pub helper submitter() {
  // Why the book turned down the last try, if it did.
  pub var refusal: Refusal? = none

  // Makes the change, names any truck that it took off a route, and closes the form. If the change
  // is refused, the form stays open to say why.
  pub fn submit(make: fn(edit Book) fails Refusal) {
    before = copy store.book.routes
    store.change(make) catch reason {
      @refusal = reason
      return
    }

    released.announce(before, store.book)
    navigation.close_dialog()
  }
}

// A click outside doesn't close the dialog, so a slip of the mouse loses no typing.
pub view FormDialog(
  title: Str,
  accept: Str = "Save",
  form: submitter,
  children: view(),
  on.save,
  other_buttons: view(),
) {
  <dialog.AlertDialog aria-label={title} on.close={navigation.close_dialog()}>
    <form on.submit={on.save()}>
      <h2>{title}</h2>
      children()
      if form.refusal is some(reason) {
        <p class="alert danger" role="alert">{reason.explain()}</p>
      }
      <footer>
        other_buttons()
        <button type="button" class="end" on.click={navigation.close_dialog()}>"Cancel"</button>
        <button class="primary">{accept}</button>
      </footer>
    </form>
  </dialog.AlertDialog>
}

pub view NameField(label: Str = "Name", edit name: Text) {
  <label>
    {label} <input
      required
      autofocus
      maxlength="60"
      pattern={not_blank}
      title="A name can't be blank."
      value={edit @name}
    />
  </label>
}

pub view JunctionField(label: Str, edit junction: JunctionId) {
  live choices = store.book.roads.junctions.map((id, it) => (it.name, Int(id))).sorted()

  <label>
    {label}
    <select value={Int(@junction)} on.change={@junction = JunctionId(value)}>
      for (name, number) in @choices key number { <option value={number}>{name}</option> }
    </select>
  </label>
}

pub view DeleteButton(...button) {<button type="button" class="ghost danger" ...>"Delete"</button>}
