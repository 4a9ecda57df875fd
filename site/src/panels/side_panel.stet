// The book's sections, as tabs.
import widgets/tabs
import ../book_findings
import ../navigation { Section }
import ./findings { Findings }
import ./junctions { Junctions }
import ./route_detail { RouteDetail }
import ./routes { Routes }
import ./segment_detail { SegmentDetail }
import ./segments { Segments }
import ./trucks { Trucks }

pub view SidePanel() {
  live finding_count =
    book_findings.problem_count + book_findings.uncovered.size + book_findings.late.size

  <div class="side-panel">
    <tabs.Tabs
      id="sections"
      aria-label="Sections"
      items={Section.all}
      selected={navigation.section}
      on.select={navigation.go_to(value)}
      // The tab that's already selected reports no selection, and its click doesn't get this far.
      on.pointerdown={if event.button == 0 and not event.target_is_self { navigation.go_back() }}
      on.keydown={if event.key is "Enter" | " " { navigation.go_back() }}
    >
      view label(section) {
        {section.label}
        if section == :findings and @finding_count > 0 {
          <span class="badge danger">"{@finding_count}"</span>
        }
      }
    </tabs.Tabs>
    <tabs.Panel id="sections" class="panel-frame">
      <div class="panel-body" key={(navigation.section, navigation.detail)}>
        match navigation.detail {
          some(:route(id)) => <RouteDetail id={id}/>
          some(:segment(id)) => <SegmentDetail id={id}/>
          none => <SectionList/>
        }
      </div>
    </tabs.Panel>
  </div>
}

view SectionList() {
  match navigation.section {
    :findings => <Findings/>
    :routes => <Routes/>
    :roads => <Segments/>
    :junctions => <Junctions/>
    :trucks => <Trucks/>
  }
}
