// A field for a number, which says what it takes.
import browser

// Stet's own message is only "This isn't valid." It clears this one too, once the text is mended.
fn explain(field: HTMLInputElement?, hint: Str) {
  if field is some(it) and it.validity.custom_error { it.set_custom_validity(hint) }
}

pub const weight_hint = "Takes 0.1 to 200 tons, to a tenth."

// `name` has to differ from those of the form's other fields.
pub view NumberField(label: Str, name: Literal, hint: Str, ...input) {
  <div class="number-field">
    <label>
      {label}
      <input
        aria-describedby="{name}-hint"
        on.invalid={explain(browser.event_of(event.handle)?.target?.as<HTMLInputElement>(), hint)}
        ...
      />
    </label>
    <small id="{name}-hint" class="detail">{hint}</small>
  </div>
}
