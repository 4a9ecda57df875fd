// What the map's marks mean.
import icons { Icon }

pub view Legend() {
  <ul class="legend" aria-label="Legend">
    <li><span class="cleared"></span>"On time, in its route's color"</li>
    <li><span class="late"></span>"Late"</li>
    <li><span class="missed"></span>"Not cleared"</li>
    <li><span class="bridge"></span>"Bridge limit"</li>
    <li><Icon name={icons.warehouse}/>"Salt shed"</li>
  </ul>
}
