// A county's book of roads, trucks and plow routes.
import ./map/county_map { CountyMap }

view Page() {
  <div class="app"><main><CountyMap/></main></div>
}
