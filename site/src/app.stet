// A county's book of roads, trucks and plow routes. The map is beside a panel, or above it on a
// phone.
import extra/panes { Pane, Panes }
import widgets/dialog
import widgets/shortcuts { Command }
import widgets/toasts
import widgets/tooltips
import ./dialogs/open_dialog { OpenDialog }
import ./history
import ./map/county_map { CountyMap }
import ./panels/side_panel { SidePanel }
import ./persistence
import ./top_bar { TopBar }

const side_by_side = [
  Pane { label: "Book", size: 480, least: 400 },
  Pane { label: "Map", least: 400 },
]

var is_wide = has_room_for_panes()

fn has_room_for_panes() -> Bool { Window.size().0 >= 860 }

task follow_window {
  loop {
    await Window.wait_for(["resize"])
    @is_wide = has_room_for_panes()
  }
}

type Shortcut = undo | redo

const commands = [
  Command { id: Shortcut.undo, label: "Undo", keys: "mod+z" },
  Command { id: Shortcut.redo, label: "Redo", keys: "mod+shift+z" },
]

fn run(shortcut: Shortcut) {
  match shortcut {
    :undo => history.step_back()
    :redo => history.step_forward()
  }
}

view Page() {
  var listener = shortcuts.Listener()

  <div
    class="app"
    on.keydown={if @listener.press(event, commands) is some(shortcut) { run(shortcut) }}
  >
    <TopBar/>
    if persistence.is_unreadable {
      <p class="alert warning" role="alert">
        "The book that's saved in this browser can't be read, so this isn't it. The Book menu can download it."
      </p>
    }
    if persistence.status == :cleared {
      <p class="alert danger" role="alert">
        "This book isn't saved, because the browser's site data was cleared. Download a copy from the Book menu to keep it."
      </p>
    } else if persistence.status == :save_failed {
      <p class="alert danger" role="alert">
        "Your latest changes aren't saved in this browser. Download a copy from the Book menu to keep them."
      </p>
    }
    <main class.stacked={not @is_wide}>
      if @is_wide {
        <Panes panes={side_by_side}>
          view pane(index) {
            if index == 0 { <SidePanel/> } else { <CountyMap/> }
          }
        </Panes>
      } else {
        <CountyMap/>
        <SidePanel/>
      }
    </main>
    <OpenDialog/>
    <dialog.ConfirmDialog/>
    <toasts.ToastList/>
    <tooltips.Tooltips/>
  </div>
}
