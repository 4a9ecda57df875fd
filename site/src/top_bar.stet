// The page's title, and the commands that act on the whole book.
import icons { Icon }
import ./book_menu { BookMenu }
import ./history
import ./panels/parts { IconButton }

pub view TopBar() {
  <header class="top-bar">
    <h1><Icon name={icons.snowflake}/>"Snowplow Route Book"</h1>
    <IconButton
      label="Undo"
      icon={icons.undo_2}
      disabled={not history.can_undo}
      on.click={history.step_back()}
    />
    <IconButton
      label="Redo"
      icon={icons.redo_2}
      disabled={not history.can_redo}
      on.click={history.step_forward()}
    />
    <BookMenu/>
  </header>
}
