import ./tests/helpers { block, blocks, essential, losers, row, shapes, solid, timing }

test "sixty objects are all drawn, if they're spread down the screen" {
  objects = List.filled_by(60, id => Object { id: Id(id), x: i16(id % 8 * 32), y: i16(id * 3) })
  var multiplexer = Multiplexer(timing)
  frame = multiplexer.draw(objects, shapes)
  expect frame.left_out() == [] and frame.writes().size == 240
  expect frame.picture.sum(pixels => pixels.count(pixel => pixel == 1)) == 60 * 16 * 16
}

test "nothing is left over from the last frame" {
  var multiplexer = Multiplexer(timing)
  expect multiplexer.draw(row(9), shapes).left_out() == [8]
  frame = multiplexer.draw([], [])
  expect frame.writes() == [] and frame.left_out() == []
  expect frame.picture == [[0; screen_width]; screen_height]
}

test "a crowd takes turns, so that each is drawn in eight of every so many frames" {
  count = each(9, 10, 12, 17, 60, 64)
  var times_hidden = List.filled(count, 0)
  for left_out in losers(List.filled(count, row(count))) {
    for id in left_out { times_hidden[id] += 1 }
  }

  expect times_hidden == List.filled(count, count - 8)
}

test "an essential object wins, however long the others have waited" {
  objects = row(2) + essential(row(10)[2..])
  expect losers(List.filled(5, objects)).all(left_out => left_out == [0, 1])
}

test "an essential object wins even if the others are higher on the screen" {
  expect losers([row(8) + essential([block(8, y: 60)])]) == [[7]]
}

test "too many essential objects take turns among themselves" {
  objects = essential(row(9)) + [block(9)]
  for turn, left_out in losers(List.filled(9, objects)) { expect left_out == [Id(8 - turn), 9] }
}

test "the one that was hidden longest gets the last slot, and a newcomer waits" {
  full = essential(row(8))
  one_slot_left = essential(row(7)) + blocks([10, 20, 30])
  frames = [full + [block(30)], full + blocks([20, 30])] + List.filled(3, one_slot_left)
  expect losers(frames) == [[30], [20, 30], [10, 20], [10, 30], [20, 30]]
}

test "an object that the game blinks still gets its turn" {
  frames = List.filled_by(24, number => row(20 + number % 2))
  times_hidden = losers(frames).count(left_out => left_out.has(20))
  expect 12 - times_hidden >= 4
}

test "objects that have left the screen cost the rest nothing, even if their boxes haven't" {
  // The art, and a place where its box is on the screen and none of its pixels is.
  (art, x, y) = each(
    ("1111\n1111", i16(-4), i16(0)),
    ("....1111", 252, 0),
    ("1111\n....", 0, -1),
    ("1.\n.1", 255, -1),
    ("....\n1111", 0, 223),
    (".1\n1.", 255, 223),
    ("....", 0, 0),
  )
  gone = List.filled_by(9, n => Object { id: Id(n), x, y, shape: 1 })
  in_view = blocks([10, 11, 12, 13, 14, 15, 16, 17], y)
  var multiplexer = Multiplexer(timing)
  frame = multiplexer.draw(gone + in_view, [solid(16), Shape.parse(art)])
  expect frame.left_out() == [] and frame.writes().size == 32
}

test "with no spare cycles after the vertical blank, only eight are drawn" {
  console = Timing.uniform(write_cycles: 8, line_cycles: 7, blank_cycles: 9999)
  expect losers([row(8, y: 0) + [block(8, y: 200)]], console) == [[8]]
}

test "with enough cycles, all eight slots are reloaded between two lines" {
  console = Timing.uniform(write_cycles: 1, line_cycles: 32, blank_cycles: 32)
  objects = List.filled_by(64, id => block(id, y: i16(id / 8 * 16)))
  expect losers([objects], console) == [[]]
}

test "a sixty-fifth object is refused" {
  expect losers([row(64) + [block(63)]]) fails :duplicate_id(63)
}

// Returns the words with which a frame is refused, or none if it's drawn.
fn refusal(objects: [Object]) -> Text? {
  _ = losers([objects]) catch problem { return "{problem}" }
  none
}

test "a frame is refused for its first bad object, and for its id before its shape" {
  shapeless = Object { ..block(9), shape: 255 }
  expect refusal([block(3), shapeless, block(3)]) == "object 9 has a shape that doesn't exist"
  expect refusal([block(3), block(3), shapeless]) == "two objects have the id 3"
  expect refusal([block(3), Object { ..block(3), shape: 255 }]) == "two objects have the id 3"
}

// Returns a timing in which only the vertical blank and one line have spare cycles.
fn with_one_spare_line(line: Int) -> Timing {
  var console = Timing.uniform(write_cycles: 8, line_cycles: 0, blank_cycles: 256)
  console.spare_cycles[line] = 32
  console
}

test "a slot can be reloaded as early as the line below one object, and as late as the next's top" {
  line = each(66, 100)
  var multiplexer = Multiplexer(with_one_spare_line(line))
  frame = multiplexer.draw(row(8) + [block(8, y: 100)], shapes)
  expect frame.left_out() == [] and frame.writes().size == 36
  expect frame.writes()[32..].all(write => write.slot == 0 and write.line == line)
}

test "spare cycles are no use before a slot is free, or after the next object's top row" {
  expect losers([row(8) + [block(8, y: 100)]], with_one_spare_line(each(65, 101))) == [[8]]
}

test "the greater y is in front, and then the greater id, whatever is essential or listed first" {
  objects: List<Object> = [
    Object { id: 2, x: 0, y: 50, palette: 1, is_essential: true },
    Object { id: 1, x: 8, y: 58, palette: 2 },
    Object { id: 0, x: 4, y: 58, palette: 3 },
  ]
  var multiplexer = Multiplexer(timing)
  pixels = multiplexer.draw(each(objects, objects.reversed()), shapes).picture[58]
  expect [pixels[0], pixels[4], pixels[8]] == [17, 49, 33]
}

test "a copy of a multiplexer carries on from where it was made" {
  var original = Multiplexer(timing)
  expect original.draw(row(10), shapes).left_out() == [8, 9]

  var saved = copy original
  expect original.draw(row(10), shapes).left_out() == [6, 7]
  expect original.draw(row(10), shapes).left_out() == [4, 5]
  expect saved.draw(row(10), shapes).left_out() == [6, 7]
}

// Returns eight essential bullets at y = 50, which have shape 1, and an ordinary block.
fn bullets_and_block(block_y: i16) -> List<Object> {
  essential(row(8)).map(bullet => Object { ..bullet, shape: 1 }) + [block(8, block_y)]
}

test "blank rows below a shape's pixels don't hold its slot" {
  bullet = Shape.parse("11\n".repeat(2) + "..\n".repeat(30))
  var multiplexer = Multiplexer(timing)
  for _ in 0..2 {
    frame = multiplexer.draw(bullets_and_block(block_y: 75), [solid(16), bullet])
    expect frame.left_out() == [] and frame.writes().size == 36
  }

  expect bullet.height == 2
}

test "blank rows above a shape's pixels hold its slot, and keep the pixels where they were" {
  bullet = Shape.parse("..\n".repeat(30) + "11\n".repeat(2))
  var multiplexer = Multiplexer(timing)
  for _ in 0..2 {
    frame = multiplexer.draw(bullets_and_block(block_y: 50), [solid(16), bullet])
    expect frame.left_out() == [8]
    expect List.filled_by(screen_height, y => y).filter(y => frame.picture[y].has(1)) == [80, 81]
  }

  expect bullet.height == 32
}
