// Reads a book from a file, which may have been damaged, or edited by hand.
import json
import ./saved_book { SavedBook }

pub fn parse(text: Str) -> SavedBook? {
  // Skipping an unknown field would read a misspelled bridge limit as no limit.
  book = json.decode_strict<SavedBook>(text) catch _ { return none }
  if book.has_ids_to_spare() { book } else { none }
}
