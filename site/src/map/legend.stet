// What the map's marks mean.
import icons { Icon }
import widgets/menus

// A small map has no room for the list, so there it opens from a button.
pub view Legend() {
  <div class="spread"><Marks/></div>
  <div class="folded">
    <menus.Popover popup_label="What the map's marks mean" popup_class="legend-popup">
      view label() { "Legend" }
      <Marks/>
    </menus.Popover>
  </div>
}

view Marks() {
  <ul class="legend" aria-label="Legend">
    <li><span class="cleared"></span>"On time, in its route's color"</li>
    <li><span class="late"></span>"Late"</li>
    <li><span class="missed"></span>"Not cleared"</li>
    <li><span class="bridge"></span>"Bridge limit"</li>
    <li><Icon name={icons.warehouse}/>"Salt shed"</li>
  </ul>
}
