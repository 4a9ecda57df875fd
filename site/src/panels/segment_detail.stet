// One road segment: its figures, and who clears each of its lanes.
import icons { Icon }
import ../book_findings
import ../navigation
import ../rules/coverage { Lane }
import ../rules/lateness
import ../rules/roads { SegmentId }
import ../store
import ../words
import ./offers { Offers }
import ./parts { Heading, IconButton }
import ./routes { RouteCard }

pub view SegmentDetail(id: SegmentId) {
  segment = store.book.roads.segments.get(id) else return
  followers = store.route_ids.filter(route => store.book.routes[route].follows(id))

  <Heading title={segment.name} subtitle={words.ends(store.book.roads, id)} has_back={true}>
    <button on.click={navigation.open_dialog(:split(id))}>
      <Icon name={icons.scissors}/>"Split…"
    </button>
    <IconButton
      label="Edit segment"
      icon={icons.pencil}
      on.click={navigation.open_dialog(:edit_segment(id))}
    />
  </Heading>
  <dl class="figures">
    <div><dt>"Length"</dt><dd>{words.miles(segment.length)}</dd></div>
    <div><dt>"Priority"</dt><dd>{segment.priority.label}</dd></div>
    <div>
      <dt>"Bridge limit"</dt>
      <dd>{segment.bridge_limit.map(limit => words.tons(limit)) else "None"}</dd>
    </div>
  </dl>
  <section class="stack">
    <h3>"Lanes"</h3>
    for lane in coverage.lanes_of(id, segment) key lane { <LaneCard lane={lane}/> }
  </section>
  <section class="stack">
    <h3>"Routes that follow it"</h3>
    for route in followers { <RouteCard id={route}/> }
    if followers.is_empty() { <p class="muted">"No route comes this way."</p> }
  </section>
}

view LaneCard(lane: Lane) {
  is_late = book_findings.late.has(lane)

  <div class="lane-card stack" class.late={is_late}>
    <p>
      <strong>{words.capitalized(words.lane(store.book.roads, lane))}</strong>
      if book_findings.passes.get(lane) is some(pass) {
        route = store.book.routes[pass.route]
        <span class="dotted" data-color={route.color}>
          "Cleared by {route.name} at minute {pass.minute}"
        </span>
      } else {
        <span class="problem">{words.cause(store.book, lane)}</span>
      }
    </p>
    if is_late {
      <p class="warning">"Late. Its target is {lateness.target_of(store.book, lane)} min."</p>
    }
    if is_late or not book_findings.passes.has(lane) { <Offers lane={lane} is_late={is_late}/> }
  </div>
}
