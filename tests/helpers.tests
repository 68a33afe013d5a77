// The timing, shapes and objects that the tests' scenes are made of.
import sprites { Group, Id, Multiplexer, Object, Shape, Timing }

// This is README.md's. The vertical blank can load every slot, and a line has time for two writes.
pub const timing = Timing.uniform(write_cycles: 8, line_cycles: 20, blank_cycles: 256)

// Returns a shape that's 16 wide, and whose every pixel is 1.
pub fn solid(height: Int) -> Shape { Shape.parse("1111111111111111\n".repeat(height)) }

// An object is a solid 16 by 16, unless it names one of the others.
pub const shapes = [solid(16), solid(32), Shape.parse("2222\n".repeat(8)), Shape.parse("....")]
pub const tall_shape: u8 = 1
pub const small_shape: u8 = 2
pub const blank_shape: u8 = 3

// Returns an ordinary object with no group. Thirteen go side by side, and the rest overlap them.
pub fn block(id: Int, y: i16 = 50) -> Object { Object { id: Id(id), x: i16(id % 13 * 20), y } }

// Returns blocks that are on the same lines, and so compete for the slots.
pub fn blocks(ids: [Int], y: i16 = 50) -> List<Object> { ids.map(id => block(id, y)) }

// Returns such blocks from id 0 up.
pub fn row(count: Int, y: i16 = 50) -> List<Object> { List.filled_by(count, id => block(id, y)) }

// Returns one group of touching blocks with its top at y = 50, numbered along each row in turn.
pub fn wall(width: Int, height: Int, group: Group = 0) -> List<Object> {
  List.filled_by(width * height, id => {
    Object { id: Id(id), x: i16(id % width * 16), y: i16(50 + id / width * 16), group }
  })
}

pub fn essential(objects: [Object]) -> List<Object> {
  objects.map(object => Object { ..object, is_essential: true })
}

pub fn join(edit parts: [Object], group: Group) {
  for edit part in parts { part.group = group }
}

// Returns who is left out of each frame, with a new multiplexer.
pub fn losers(frames: [List<Object>], console: Timing = timing) -> List<List<Id>> {
  var multiplexer = Multiplexer(console)
  frames.map(objects => copy multiplexer.draw(objects, shapes).left_out())
}
