// A game's objects, and the terms in which claims speak of them.
import ../console/hardware { Palette, Picture, screen_height, screen_width }
import ../console/shape { Shape }
import ./ids { Id, IdSet, max_objects }
import ./queue { settles_ties }
import ./turns { Turns }

// A group's number is unrelated to any id, but has the same range, so each object can have its own.
pub const max_groups = max_objects
pub type Group = Id
pub type GroupSet = IdSet

// The id says which object this is from one frame to the next. x and y are of its top left corner,
// and may be off the screen. `shape` is a position in the list of shapes. Objects that name the
// same group in a frame are its parts, and are drawn or left out together.
pub data Object {
  id: Id,
  x: i16,
  y: i16,
  shape: u8 = 0,
  palette: Palette = 0,
  is_essential: Bool = false,
  group: Group? = none,
}

// Every object has a shape that exists, and an id of its own.
pub spec fn are_valid(objects: [Object], shapes: [Shape]) -> Bool {
  every at, object in objects {
    object.shape < shapes.size and every other in objects[..at] { other.id != object.id }
  }
}

pub spec fn has_essential_part(objects: [Object], group: Group) -> Bool {
  any object in objects { object.group == group and object.is_essential }
}

// The first line that it covers.
pub spec fn Object.top(self) -> Int { max(@y, 0) }

// The line below its last row.
pub spec fn Object.bottom(self, shapes: [Shape]) -> Int {
  shape = shapes.get(@shape) else return @y
  @y + shape.height
}

// Drawing it would color some pixel of the screen.
pub spec fn Object.is_on_screen(self, shapes: [Shape]) -> Bool {
  opaque

  claim if result { @top() < min(@bottom(shapes), screen_height) }

  any y in 0..screen_height {
    any x in 0..screen_width { @color(shapes, x, y) != 0 }
  }
}

// The color that it has at a point of the screen, or 0 if it doesn't cover that point.
pub spec fn Object.color(self, shapes: [Shape], x: Int, y: Int) -> Int {
  shape = shapes.get(@shape) else return 0
  shape.color(@palette, y - @y, x - @x)
}

pub spec fn Object.is_behind(self, other: Object) -> Bool {
  @y < other.y or (@y == other.y and @id < other.id)
}

// The list has only objects that are on the screen, from the lowest id up.
pub spec fn is_report_on(left_out: [Id], objects: [Object], shapes: [Shape]) -> Bool {
  every at, id in left_out {
    (any object in objects { object.id == id and object.is_on_screen(shapes) })
      and every earlier in left_out[..at] { earlier < id }
  }
}

// The objects that a frame has to draw, which are all those on the screen that it doesn't report.
pub spec fn drawn_of(objects: [Object], shapes: [Shape], left_out: [Id]) -> [Object] {
  objects.filter(object => object.is_on_screen(shapes) and not left_out.has(object.id))
}

pub spec fn with_ids(objects: [Object], ids: IdSet) -> [Object] {
  objects.filter(object => ids.has(object.id))
}

// The picture has each of these objects whole, and nothing else.
pub spec fn shows(picture: Picture, objects: [Object], shapes: [Shape]) -> Bool {
  every y in 0..screen_height {
    every x in 0..screen_width { is_color_at(picture[y][x], objects, shapes, x, y) }
  }
}

// It's the color of the foremost object that covers the point, or 0 if none does.
pub spec fn is_color_at(color: Int, objects: [Object], shapes: [Shape], x: Int, y: Int) -> Bool {
  if color == 0 {
    return every object in objects { object.color(shapes, x, y) == 0 }
  }

  any front in objects {
    front.color(shapes, x, y) == color and every other in objects {
      if front.is_behind(other) { other.color(shapes, x, y) == 0 }
    }
  }
}

// A wait is the number of frames that an id has been left out of since it was last drawn. Two ids
// with the same wait keep their order, once the newcomers have moved to the front.
pub spec fn takes_turns(
  before: Turns,
  after: Turns,
  newcomers: IdSet,
  drawn: [Object],
  left_out: [Id],
) -> Bool {
  settles_ties(after.queue, after.waits, before.queue, newcomers) and every id: Id {
    is_drawn = any object in drawn { object.id == id }
    after.waits[id] == if is_drawn { 0 } else { before.waits[id] + Int(left_out.has(id)) }
  }
}
