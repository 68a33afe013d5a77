// Each limit that README.md warns of, and what it says that a game can do about it.
import sprites { Id, Multiplexer, Object, Shape, Timing }

const shapes = [16, 32].map(height => Shape.parse("1111111111111111\n".repeat(height)))
const timing = Timing.uniform(write_cycles: 8, line_cycles: 20, blank_cycles: 256)

const block = Object { id: 63, x: 200, y: 58 }

// Returns an essential player, which is a group of touching blocks with its top at y = 50.
fn player(width: Int, height: Int) -> List<Object> {
  List.filled_by(width * height, id => Object {
    id: Id(id),
    x: i16(id % width * 16),
    y: i16(50 + id / width * 16),
    is_essential: true,
    group: 0,
  })
}

// Returns the same player, 4 wide, with its top two rows of blocks made of four tall shapes.
fn player_of_tall_shapes(height: Int) -> List<Object> {
  parts = player(4, height)
  parts[..4].map(part => Object { ..part, shape: 1 }) + parts[8..]
}

// Returns who is left out of each frame, with a new multiplexer.
fn losers(frames: [List<Object>], console: Timing = timing) -> List<List<Id>> {
  var multiplexer = Multiplexer(console)
  frames.map(objects => copy multiplexer.draw(objects, shapes).left_out())
}

test "an essential player 4 wide and 2 tall hides a lone block for good" {
  expect losers(List.filled(600, player(4, 2) + [block])).all(ids => ids == [63])
}

test "it doesn't if it's narrower or made of tall shapes, or if the lines have more cycles" {
  (parts, console) = each(
    (player(3, 2), timing),
    (player_of_tall_shapes(2), timing),
    (player(4, 2), Timing.uniform(write_cycles: 8, line_cycles: 32, blank_cycles: 256)),
  )
  for y in i16(30)..90 {
    expect losers([parts + [Object { ..block, y }]], console) == [[]]
  }
}

const spark = Object { ..block, is_essential: true }

test "an essential spark takes all twelve parts of an essential player out of its frame" {
  parts = player(4, 3)
  expect losers([parts, parts + [spark], parts]) == [[], parts.map(part => part.id), []]
}

test "it takes just one if they have no group, or if it joins theirs" {
  parts = player(4, 3)
  loose = parts.map(part => Object { ..part, group: none })
  expect losers([loose, loose + [spark]]) == [[], [7]]
  expect losers([parts, parts + [Object { ..spark, group: 0 }]]) == [[], [7]]
}

test "it takes none if the player is made of tall shapes, or if it's ordinary" {
  tall = player_of_tall_shapes(3)
  expect losers([tall, tall + [spark]]) == [[], []]
  expect losers([player(4, 3), player(4, 3) + [block]]) == [[], [63]]
}

fn row(count: Int) -> List<Object> {
  List.filled_by(count, id => Object { id: Id(id), x: i16(4 * id), y: 58 })
}

// Returns how many frames an object is drawn in, if it joins a row for `life` frames.
fn times_seen(object: Object, life: Int, row_size: Int) -> Int {
  frames = List.filled(10, row(row_size)) + List.filled(life, row(row_size) + [object])
  losers(frames)[10..].count(ids => not ids.has(object.id))
}

test "an object that lasts 2 frames in a row of 24 is never seen" {
  expect times_seen(block, life: 2, row_size: 24) == 0
}

test "it's seen in any row if it lasts eight frames, or is essential" {
  row_size = each(0..64)
  expect times_seen(block, life: 8, row_size) > 0
  expect times_seen(spark, life: 2, row_size) == 2
}
