// A tab's own copy of the book, and whether the browser has it too. Here are all the states that a
// tab can be in, and the three events that move it between them: a save, a failed save, and news
// that the browser holds something else. persistence.stet reports those events.
import ./saved_book { SavedBook }

pub type Status =
  | stand_in     // The tab has no book, so it shows the sample and has nothing to lose.
  | saved        // The browser has this tab's book.
  | save_failed  // The browser wouldn't take the latest change.
  | cleared      // The browser has lost the book, with the rest of the site's data.

pub type TabCopy {
  pub readonly status: Status,
  pub readonly book: SavedBook?,
  // What the browser held when it last agreed with this tab. Any other text is another tab's work.
  known_text: Text?,
}
  claim (@book is none) == (@status == :stand_in)

// A tab that agrees with the browser, which holds `text`. `found` is the book that's in that text,
// if it can be read.
pub fn TabCopy.new(take found: SavedBook?, take text: Text?) -> TabCopy {
  TabCopy { status: if found is none { :stand_in } else { :saved }, book: found, known_text: text }
}

// Whether closing the tab would lose work.
pub fn TabCopy.is_unsaved(self) -> Bool { @status is :save_failed | :cleared }

// Whether this tab and another each have work that the other lacks, now that the browser holds
// `text`. Saving would erase the other's, and following it would lose this one's.
pub fn TabCopy.clashes_with(self, text: Text?) -> Bool {
  @is_unsaved() and text is not none and text != @known_text
}

pub fn TabCopy.note_save(edit self, take book: SavedBook, take text: Text?) {
  self = TabCopy(book, text)
}

// A cleared tab stays that way, since the browser still has none of its book.
pub fn TabCopy.note_failed_save(edit self, take book: SavedBook) {
  claim @book == old book and @is_unsaved()

  @book = book
  if @status != :cleared { @status = :save_failed }
}

// The browser now holds `text`, which this tab didn't save. Returns whether the tab has given up
// its book to follow another tab.
pub fn TabCopy.hear(edit self, found: SavedBook?, text: Text?) -> Bool {
  claim @book == if result { found } else { old @book }

  // A book that's only in this tab is never given up, nor taken for saved.
  claim if (old @is_unsaved() or text is none) and old @book is not none and found != old @book {
    not result and @is_unsaved()
  }

  if found == @book {
    self = TabCopy(found, text)
    false
  } else if text is none {
    if @book is not none { @status = :cleared }
    false
  } else if @is_unsaved() {
    false
  } else {
    self = TabCopy(found, text)
    true
  }
}
