// A field for a number, which says what it takes.
import browser
import ./form_dialog { not_blank }

// Stet's own message is only "This isn't valid." It clears this one too, once the text is mended.
fn explain(field: HTMLInputElement?, hint: Str) {
  if field is some(it) and it.validity.custom_error { it.set_custom_validity(hint) }
}

pub const weight_hint = "Takes 0.1 to 200 tons, to a tenth."

// `name` has to differ from those of the form's other fields. A field that's tied to an optional
// reads spaces as none, so it takes the pattern to turn those down. The rest have it to be alike.
pub view NumberField(label: Str, name: Literal, hint: Str, is_optional: Bool = false, ...input) {
  <div class="number-field">
    <label>
      {label}
      <input
        aria-describedby="{name}-hint"
        required={not is_optional}
        pattern={if is_optional { none } else { not_blank }}
        on.invalid={explain(browser.event_of(event.handle)?.target?.as<HTMLInputElement>(), hint)}
        ...
      />
    </label>
    <small id="{name}-hint" class="detail">{hint}</small>
  </div>
}
