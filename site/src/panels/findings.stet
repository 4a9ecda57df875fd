// What has to be mended before the first snow: routes with problems, and missed or late lanes.
import icons { Icon }
import ../book_findings
import ../navigation
import ../persistence
import ../problems
import ../rules/coverage
import ../rules/roads { Priority }
import ../rules/salt
import ../store
import ../words
import ./late { LateLanes }
import ./routes { RouteCard }
import ./uncovered { UncoveredLanes }

pub view Findings() {
  if persistence.status == :stand_in {
    <p class="welcome">
      "This sample county isn't ready for winter. Open a finding to mend it, or start your own county from the Book menu."
    </p>
  }
  <Totals/>
  <section class="stack">
    <h2>"Routes to mend"</h2>
    if store.book.routes.is_empty() {
      <p class="muted">"There are no routes yet."</p>
    } else if book_findings.problem_count == 0 {
      <p class="all-clear">
        <Icon name={icons.circle_check}/>
        "Every route is unbroken, and has a truck with enough salt."
      </p>
    } else {
      for id in store.route_ids {
        if not problems.of_route(store.book, store.book.routes[id]).is_empty() {
          <RouteCard id={id}/>
        }
      }
    }
  </section>
  <section class="stack missed-lanes">
    <h2>"Lanes nobody clears"</h2>
    if store.book.roads.segments.is_empty() {
      <p class="muted">
        "There are no roads yet. Add two junctions on the map, and then a road between them."
      </p>
    } else if book_findings.uncovered.is_empty() {
      <p class="all-clear">
        <Icon name={icons.circle_check}/>"Every lane gets plowed. Let it snow."
      </p>
    } else {
      <UncoveredLanes/>
    }
  </section>
  <section class="stack late-lanes">
    <h2>
      if book_findings.late.is_empty() {
        "No late lanes"
      } else {
        {book_findings.late.size.with_noun("late lane", "late lanes")}
      }
    </h2>
    <Targets/>
    if not book_findings.late.is_empty() { <LateLanes/> }
  </section>
}

view Targets() {
  timing = store.book.timing
  targets = Priority.all.map(it => "{it.name} {timing.target(it)}").join(", ")

  <div class="row targets">
    <p class="muted">"Targets in minutes: {targets}. Loading takes {timing.loading} min a ton."</p>
    <button class="small" on.click={navigation.open_dialog(:timing_form)}>"Edit targets"</button>
  </div>
}

view Totals() {
  book = store.book

  <dl class="figures">
    <div>
      <dt>"Lane-miles cleared"</dt>
      <dd>
        if coverage.percent_cleared(book) is some(percent) { "{percent}%" } else { "–" }
      </dd>
    </div>
    <div>
      <dt>"Lane-miles missed"</dt>
      <dd class.danger={not book_findings.uncovered.is_empty()}>
        "{coverage.lane_miles(book.roads, book_findings.uncovered)}"
      </dd>
    </div>
    <div>
      <dt>"Lane-miles late"</dt>
      <dd class.warning={not book_findings.late.is_empty()}>
        "{coverage.lane_miles(book.roads, book_findings.late)}"
      </dd>
    </div>
    <div><dt>"Salt for all routes"</dt><dd>{words.pounds(salt.for_all_routes(book))}</dd></div>
  </dl>
}
