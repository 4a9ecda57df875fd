// Adds, changes or deletes a road segment.
import ../navigation
import ../rules/roads { JunctionId, LaneCount, Priority, Roads, Segment, SegmentId }
import ../rules/turning
import ../rules/units { Length, Miles }
import ../store
import ./form_dialog { DeleteButton, FormDialog, JunctionField, NameField }
import ./number_field { NumberField, weight_hint }

// A new segment starts out as long as it looks on the map.
pub fn blank_segment(roads: Roads, from: JunctionId, to: JunctionId) -> Segment {
  (start, end) = (roads.junctions[from].place, roads.junctions[to].place)
  hundredths = F64(end.x - start.x).hypot(F64(end.y - start.y)).round().to_int() else 0
  Segment { name: "", from, to, length: Length.of(Miles.units(hundredths)) else 1 }
}

pub view SegmentForm(id: SegmentId?, initial: Segment) {
  var draft = initial
  live form = form_dialog.submitter()

  // Lanes keep their direction as steps do, so the draft counts them the way that `initial` runs.
  live is_turned = id is not none and turning.is_turned(initial, @draft)

  fn save() {
    var segment = Segment { ..@draft, name: @draft.name.trim() }
    if @is_turned {
      (segment.forward_lanes, segment.backward_lanes) =
        (@draft.backward_lanes, @draft.forward_lanes)
    }

    @form.submit(book => match id {
      some(known) => book.update_segment(known, segment)
      none => navigation.open(:segment(book.add_segment(segment)))
    })
  }

  <FormDialog
    title={if id is none { "Add a segment" } else { "Segment details" }}
    form={@form}
    on.save={save()}
  >
    view other_buttons() {
      if id is some(known) {
        <DeleteButton on.click={@form.submit(book => book.remove_segment(known))}/>
      }
    }
    <NameField label="Road name" name={edit @draft.name}/>
    <div class="pair">
      <JunctionField label="From" junction={edit @draft.from}/>
      <JunctionField label="To" junction={edit @draft.to}/>
      if @is_turned {
        <LanesField name="from" toward={@draft.from} count={edit @draft.forward_lanes}/>
        <LanesField name="to" toward={@draft.to} count={edit @draft.backward_lanes}/>
      } else {
        <LanesField name="from" toward={@draft.from} count={edit @draft.backward_lanes}/>
        <LanesField name="to" toward={@draft.to} count={edit @draft.forward_lanes}/>
      }
      <NumberField
        label="Length in miles"
        name="length"
        hint="Takes 0.01 to 500 miles, to a hundredth."
        inputmode="decimal"
        value={edit @draft.length}
      />
      <label>
        "Priority"
        <select value={edit @draft.priority}>
          for priority in Priority.all { <option value={priority.name}>{priority.label}</option> }
        </select>
      </label>
    </div>
    // A tied field would store none for a mistyped number, and here that means no limit.
    <NumberField
      label="Bridge limit in tons"
      name="limit"
      hint={weight_hint}
      is_optional={true}
      inputmode="decimal"
      placeholder="No limit"
      value={@draft.bridge_limit}
      on.change={@draft.bridge_limit = value}
    />
  </FormDialog>
}

view LanesField(name: Literal, toward: JunctionId, edit count: LaneCount) {
  junction = store.book.roads.junctions.get(toward) else return

  <NumberField
    label="Lanes toward {junction.name}"
    name={name}
    hint="Takes 0 to 8 lanes, in whole numbers."
    inputmode="numeric"
    value={edit @count}
  />
}
