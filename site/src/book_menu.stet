// Downloads the book as a file, or replaces it with another.
import browser
import icons { Icon }
import json
import uploads
import widgets/dialog
import widgets/menus
import widgets/toasts
import ./dialogs/released
import ./map/camera
import ./map/storm
import ./map/tools
import ./navigation
import ./rules/book { Book }
import ./rules/book_file
import ./rules/saved_book { SavedBook }
import ./sample
import ./store
import ./unreadable_books

fn download() {
  Files.download(File([json.pretty(json.encode(store.book))], "route-book.json"))
  menus.close_popover()
}

fn download_unreadable() {
  for text in unreadable_books.texts() {
    Files.download(File([text], "unreadable-route-book.json"))
  }

  menus.close_popover()
}

action open_file(file: File) {
  skip if running

  text = (await Files.read_text(file)) else ""
  opened = book_file.parse(text) else {
    toasts.show("That file isn't a route book, or it breaks one of the book's rules.", kind: :error)
    return
  }

  switch_to(opened, "Open this file?")
}

action switch_to(next: SavedBook, question: Text) {
  skip if running

  menus.close_popover()
  detail = "It replaces the book that's open. Undo brings that back, until you leave the page."
  if not await dialog.confirm(question, detail: detail, accept: "Replace", is_destructive: true) {
    return
  }

  if not store.attempt(book => book = Book.from_saved(next)) { return }

  released.announce(next.routes, store.book)
  navigation.go_to(:findings)
  storm.stop()
  camera.show_all()
  tools.pick(if next.roads.junctions.is_empty() { :junction } else { :inspect })
}

pub view BookMenu() {
  <menus.Popover
    class="ghost"
    aria-label="Book"
    popup_label="Book commands"
    popup_class="book-menu"
  >
    view label() {
      <Icon name={icons.book_open}/><span class="wide-only">"Book"</span>
    }
    <button class="ghost" on.click={download()}>
      <Icon name={icons.download}/>"Download a copy"
    </button>
    if unreadable_books.exist {
      <button class="ghost" on.click={download_unreadable()}>
        <Icon name={icons.download}/>"Download the unreadable book"
      </button>
    }
    <uploads.FileButton
      class="ghost"
      accept=".json"
      multiple={false}
      on.files={for file in value { open_file(file) }}
    >
      <Icon name={icons.folder_open}/>"Open a copy…"
    </uploads.FileButton>
    <button class="ghost" on.click={switch_to(SavedBook.of(Book()), "Start an empty book?")}>
      <Icon name={icons.file_plus}/>"Start an empty book…"
    </button>
    <button
      class="ghost"
      on.click={switch_to(SavedBook.of(sample.tamarack_county()), "Open the sample county?")}
    >
      <Icon name={icons.map}/>"Open the sample county…"
    </button>
  </menus.Popover>
}
