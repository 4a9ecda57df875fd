// A county's book of roads, trucks and plow routes. The map is beside a panel, or above it on a
// phone.
import icons { Icon }
import extra/panes { Pane, Panes }
import ./map/county_map { CountyMap }
import ./panels/findings { Findings }

const side_by_side = [
  Pane { label: "Book", size: 480, least: 400 },
  Pane { label: "Map", least: 400 },
]

var is_wide = has_room_for_panes()

fn has_room_for_panes() -> Bool { Window.size().0 >= 860 }

task follow_window {
  loop {
    await Window.wait_for(["resize"])
    @is_wide = has_room_for_panes()
  }
}

view Page() {
  <div class="app">
    <header class="top-bar">
      <h1><Icon name={icons.snowflake}/>"Snowplow Route Book"</h1>
    </header>
    <main class.stacked={not @is_wide}>
      if @is_wide {
        <Panes panes={side_by_side}>
          view pane(index) {
            if index == 0 { <SidePanel/> } else { <CountyMap/> }
          }
        </Panes>
      } else {
        <CountyMap/>
        <SidePanel/>
      }
    </main>
  </div>
}

view SidePanel() {
  <div class="side-panel"><div class="panel-body"><Findings/></div></div>
}
