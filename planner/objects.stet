// A game's objects, and the terms in which claims speak of them.
import ../console/hardware { Palette, screen_height, screen_width }
import ../console/shape { Shape, shape_width }
import ./ids { Id }

// The id says which object this is from one frame to the next. x and y are of its top left corner,
// and may be off the screen. `shape` is a position in the list of shapes.
pub data Object {
  id: Id,
  x: i16,
  y: i16,
  shape: u8 = 0,
  palette: Palette = 0,
  is_essential: Bool = false,
}

// Every object has a shape that exists, and an id of its own.
pub spec fn are_valid(objects: [Object], shapes: [Shape]) -> Bool {
  every at, object in objects {
    object.shape < shapes.size and every other in objects[..at] { other.id != object.id }
  }
}

// The first line that it covers.
pub spec fn Object.top(self) -> Int { max(@y, 0) }

// The line below its last row.
pub spec fn Object.bottom(self, shapes: [Shape]) -> Int {
  shape = shapes.get(@shape) else return @y
  @y + shape.height
}

// Some of its box is on the screen.
pub spec fn Object.is_on_screen(self, shapes: [Shape]) -> Bool {
  -shape_width < @x < screen_width and @top() < min(@bottom(shapes), screen_height)
}
