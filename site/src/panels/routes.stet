// The list of routes.
import icons { Icon }
import ../navigation
import ../problems
import ../rules/route { RouteId }
import ../rules/salt
import ../store
import ../words
import ./parts { Heading }

pub view Routes() {
  live has_junctions = not store.book.roads.junctions.is_empty()

  <Heading title="Plow routes" subtitle="Open one to revise it.">
    <button
      class="primary"
      disabled={not @has_junctions}
      on.click={navigation.open_dialog(:route_form(none))}
    >
      <Icon name={icons.plus}/>"New route"
    </button>
  </Heading>
  <section class="stack">
    for id in store.route_ids { <RouteCard id={id}/> }
    if not @has_junctions {
      <p class="empty">"A route starts at a junction, so add one on the map first."</p>
    } else if store.route_ids.is_empty() {
      <p class="empty">"There are no routes yet."</p>
    }
  </section>
}

pub view RouteCard(id: RouteId) {
  route = store.book.routes.get(id) else return
  roads = store.book.roads
  truck: Text = store.book.truck_on(route)?.name else "No truck"

  <button class="plain route-card" data-color={route.color} on.click={navigation.open(:route(id))}>
    <strong>{route.name}</strong>
    <small class="detail">
      "{truck} · {words.miles(route.length(roads))} · {words.time(store.book, route)} · {words.pounds(salt.total(roads, route))} of salt"
    </small>
    for at, problem in problems.of_route(store.book, route) key at {
      <span class="problem">{problem}</span>
    }
    <Icon name={icons.chevron_right}/>
  </button>
}
