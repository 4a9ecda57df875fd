// A chart of how much salt is in the hopper along a route.
import ../rules/roads { Roads }
import ../rules/route { Route }
import ../rules/salt
import ../rules/truck { Truck }
import ../rules/units { Miles, Pounds }
import ../store
import ../words

const width = 400.0
const height = 56.0

// `level` goes below zero by as much as the truck is short.
data Reading { mile: Miles, level: Pounds }

// A reading at each end of each step, so a refill is an upright line.
fn readings(roads: Roads, route: Route, capacity: Pounds) -> List<Reading> {
  used = salt.used_since_refill(roads, route)
  var found = List<Reading>(), mile: Miles = 0
  for position, step in route.steps {
    level = capacity - used[position]
    found.push(Reading { mile, level: level + salt.for_step(roads, route, step) })
    mile += step.length(roads)
    found.push(Reading { mile, level })
  }

  found
}

// The area between the readings and an empty hopper. The chart runs `depth` down from a full one.
fn outline(curve: [Reading], length: Miles, capacity: Pounds, depth: Pounds) -> Text {
  corners = [Reading { mile: 0, level: 0 }] + curve + [Reading { mile: length, level: 0 }]
  points = corners.map(corner => {
    x = F64(corner.mile) / F64(length) * width
    y = F64(capacity - corner.level) / F64(depth) * height
    "{x.to_fixed(1)},{y.to_fixed(1)}"
  })

  points.join(" ")
}

pub view SaltChart(route: Route, truck: Truck) {
  if route.steps.is_empty() { return }

  roads = store.book.roads
  (capacity, needed) = (truck.loaded(route.heap).salt(), salt.load_needed(roads, route))
  depth = max(capacity, needed)
  points = outline(readings(roads, route, capacity), route.length(roads), capacity, depth)
  empty_y = F64(capacity) / F64(depth) * height

  <figure class="salt-chart">
    <svg viewBox="0 0 {width} {height}" role="img" aria-label="Salt in the hopper along the route">
      <clipPath id="below-empty">
        <rect x="-2" y={empty_y + 1.0} width={width + 4.0} height={height}/>
      </clipPath>
      <polygon points={points}/>
      <polygon points={points} class="short" clip-path="url(#below-empty)"/>
    </svg>
    <figcaption>
      <span>"Mile 0"</span>
      <b>
        if needed > capacity {
          "The hopper falls {words.pounds(needed - capacity)} short"
        } else {
          "The hopper's lowest is {words.pounds(capacity - needed)}"
        }
      </b>
      <span>"{route.length(roads)}"</span>
    </figcaption>
  </figure>
}
