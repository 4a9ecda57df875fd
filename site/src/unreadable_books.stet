// Saved books that the page couldn't read, which are kept so that they can be downloaded.
import ./persistence { storage_key }

var has_set_aside = not set_aside_texts().is_empty()

pub live exist = persistence.is_unreadable or @has_set_aside

// Each one, as it was saved.
pub fn texts() -> List<Text> {
  var found = set_aside_texts()
  if persistence.is_unreadable and persistence.saved_text() is some(text) { found.push(text) }
  found
}

// Any save may have set one aside, whichever tab made it.
pub fn look_again() { @has_set_aside = not set_aside_texts().is_empty() }

// Before a slot saves over text that it can't read, it copies that to a key of this kind.
fn set_aside_texts() -> List<Text> {
  keys = Storage.keys(:unsent).filter(key => key.starts_with("{storage_key}.unread"))
  keys.filter_map(key => Storage.get(:unsent, key))
}
