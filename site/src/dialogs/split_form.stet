// Splits a segment at a new junction, and first shows what that will do to each route.
import ../rules/book { Book }
import ../rules/roads { Segment, SegmentId }
import ../rules/units { Length, Miles }
import ../store
import ../words
import ./form_dialog { FormDialog, NameField }
import ./number_field { NumberField }

fn tried_out(take book: Book, id: SegmentId, distance: Length) -> Book? {
  _ = book.split(id, distance, "") catch _ { return none }
  book
}

fn hint_for(whole: Length) -> Text {
  if whole == 0.01 { return "This segment is too short to split." }
  "Takes 0.01 to {whole - 0.01} miles, to a hundredth."
}

pub view SplitForm(id: SegmentId, segment: Segment) {
  var name = ""
  var distance: Length? = Length.of(Miles.units(segment.length.units / 2))
  live form = form_dialog.submitter()

  fn save() {
    at = @distance else return
    @form.submit(book => _ = book.split(id, at, @name.trim()))
  }

  junctions = store.book.roads.junctions

  <FormDialog title="Split {segment.name}" accept="Split" form={@form} on.save={save()}>
    <div class="pair">
      <NameField label="New junction's name" name={edit @name}/>
      <NumberField
        label="Miles from {junctions[segment.from].name}"
        name="distance"
        hint={hint_for(segment.length)}
        inputmode="decimal"
        value={edit @distance}
      />
    </div>
    if @distance is some(near) and tried_out(store.book, id, near) is some(after) {
      <div class="parts">
        <span>{words.miles(near)}</span>
        <input
          type="range"
          aria-label="Where to split"
          aria-valuetext={words.miles(near)}
          min="1"
          max={segment.length.units - 1}
          value={near.units}
          on.input={@distance = Length.of(Miles.units(value))}
        />
        <span>{words.miles(segment.length - near)}</span>
      </div>
      <Effects id={id} after={after}/>
    } else {
      <p class="muted">"The whole segment is {words.miles(segment.length)} long."</p>
    }
    if segment.bridge_limit is some(limit) {
      <p class="alert warning">
        "Both parts keep the {words.tons(limit)} limit. You can then clear it from the part that has no bridge."
      </p>
    }
  </FormDialog>
}

view Effects(id: SegmentId, after: Book) {
  <ul class="list">
    for route_id in store.route_ids {
      (was, now) = (store.book.routes[route_id], after.routes[route_id])
      if not was.follows(id) { continue }

      <li>
        <div class="dotted" data-color={was.color}>{was.name}</div>
        "{was.steps.size} → {now.steps.size} steps, still {words.miles(now.length(after.roads))}"
      </li>
    }
  </ul>
}
