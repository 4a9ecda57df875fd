// One route: its figures, its truck and its steps.
import icons { Icon }
import ../navigation
import ../problems
import ../route_editor
import ../rules/continuity
import ../rules/route { Route, RouteId }
import ../rules/salt
import ../store
import ../words
import ./next_turn { NextTurn }
import ./parts { Heading, IconButton }
import ./salt_chart { SaltChart }
import ./step_list { StepList }

pub view RouteDetail(id: RouteId) {
  route = store.book.routes.get(id) else return

  <div class="route-body"><RouteBody id={id} route={route}/></div>
  <NextTurn route={route}/>
}

view RouteBody(id: RouteId, route: Route) {
  roads = store.book.roads

  <Heading
    title={route.name}
    subtitle="From {roads.junctions[route.start].name}, spreading {route.salt_rate} lb a lane-mile"
    has_back={true}
  >
    <IconButton
      label="Driver's sheet"
      icon={icons.printer}
      on.click={navigation.open_dialog(:driver_sheet(id))}
    />
    <IconButton
      label="Edit route"
      icon={icons.pencil}
      on.click={navigation.open_dialog(:route_form(id))}
    />
  </Heading>
  <dl class="figures">
    <div><dt>"Length"</dt><dd>{words.miles(route.length(roads))}</dd></div>
    <div><dt>"Blade down"</dt><dd>{words.miles(route.plowed_length(roads))}</dd></div>
    <div><dt>"Salt"</dt><dd>{words.pounds(salt.total(roads, route))}</dd></div>
    <div><dt>"Time"</dt><dd>{words.time(store.book, route)}</dd></div>
  </dl>
  <FaultAlert route={route}/>
  <TruckCard id={id} route={route}/>
  <section class="stack" data-color={route.color}>
    <h3>"Steps"</h3>
    <p class="muted speeds">{words.speeds(route)}</p>
    if route.steps.is_empty() {
      <p class="muted">"There are no steps yet."</p>
    } else {
      <StepList route={route}/>
    }
  </section>
}

// A fault is explained at its step, which may be far down the list.
view FaultAlert(route: Route) {
  faults = continuity.faults(store.book.roads, route)
  (position, _) = faults.first() else return

  <div class="note problem">
    <span>"This route can't be driven as it's written."</span>
    <button class="small" on.click={route_editor.show_step(position)}>
      "Show step {position + 1}"
    </button>
  </div>
}

view TruckCard(id: RouteId, route: Route) {
  <section class="truck-card stack" data-color={route.color}>
    <div class="panel-heading">
      <Icon name={icons.truck}/>
      <div>
        if store.book.truck_on(route) is some(truck) {
          <strong>{truck.name}</strong>
          <small class="detail">{words.load(truck.loaded(route.heap))}</small>
        } else {
          <span class="problem">{problems.no_truck}</span>
        }
      </div>
      <button on.click={navigation.open_dialog(:truck_choice(id))}>"Choose truck"</button>
    </div>
    if route.heap > 0 { <p class="heap">{words.heap(route)}</p> }
    if store.book.truck_on(route) is some(truck) { <SaltChart route={route} truck={truck}/> }
    if problems.salt_warning(store.book, route) is some(warning) {
      <p class="problem">{warning}</p>
    }
  </section>
}
