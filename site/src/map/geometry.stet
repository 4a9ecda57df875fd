// Points and lines on the map, in pixels.
import ../rules/roads { Place }

pub data Point { x: F64, y: F64 }

pub fn point_of(place: Place, scale: F64) -> Point {
  Point { x: F64(place.x) * scale, y: F64(place.y) * scale }
}

pub fn Point.plus(self, offset: Point) -> Point { Point { x: @x + offset.x, y: @y + offset.y } }

pub data Line { from: Point, to: Point }

pub fn Line.length(self) -> F64 {
  (dx, dy) = (@to.x - @from.x, @to.y - @from.y)
  (dx * dx + dy * dy).sqrt()
}

pub fn Line.at(self, share: F64) -> Point {
  Point { x: @from.x + (@to.x - @from.x) * share, y: @from.y + (@to.y - @from.y) * share }
}

// Clockwise from east.
pub fn Line.degrees(self) -> F64 { (@to.y - @from.y).atan2(@to.x - @from.x).to_degrees() }

// The angle at which text along the line is the right way up.
pub fn Line.text_degrees(self) -> F64 {
  if @to.x < @from.x { @degrees() + 180.0 } else { @degrees() }
}

// The same line, moved to the right of someone who's traveling along it.
pub fn Line.shifted(self, distance: F64) -> Line {
  length = @length()
  if length == 0.0 { return self }

  (dx, dy) = ((@from.y - @to.y) * distance / length, (@to.x - @from.x) * distance / length)
  Line {
    from: Point { x: @from.x + dx, y: @from.y + dy },
    to: Point { x: @to.x + dx, y: @to.y + dy },
  }
}

pub fn Line.reversed(self) -> Line { Line { from: @to, to: @from } }

// An upright rectangle.
pub data Area { center: Point, width: F64, height: F64 }

// The area that it would take if it were turned about its center.
pub fn Area.turned(self, degrees: F64) -> Area {
  (cos, sin) = (degrees.to_radians().cos().abs(), degrees.to_radians().sin().abs())
  Area {
    center: @center,
    width: @width * cos + @height * sin,
    height: @width * sin + @height * cos,
  }
}

// How many pixels the two share, rounded up.
pub fn Area.overlap(self, other: Area) -> Int {
  across = (@width + other.width) / 2.0 - (@center.x - other.center.x).abs()
  down = (@height + other.height) / 2.0 - (@center.y - other.center.y).abs()
  if across <= 0.0 or down <= 0.0 { return 0 }

  shared = min(across, min(@width, other.width)) * min(down, min(@height, other.height))
  shared.ceil().to_int() else panic("an area is finite")
}
