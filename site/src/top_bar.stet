// The page's title, and the commands that act on the whole book.
import icons { Icon }
import ./book_menu { BookMenu }
import ./panels/parts { IconButton }
import ./store

pub view TopBar() {
  <header class="top-bar">
    <h1><Icon name={icons.snowflake}/>"Snowplow Route Book"</h1>
    <IconButton
      label="Undo"
      icon={icons.undo_2}
      disabled={not store.can_undo}
      on.click={store.step_back()}
    />
    <IconButton
      label="Redo"
      icon={icons.redo_2}
      disabled={not store.can_redo}
      on.click={store.step_forward()}
    />
    <BookMenu/>
  </header>
}
