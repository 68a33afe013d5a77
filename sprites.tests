const block = Shape.parse("1111111111111111\n".repeat(16))
const timing = Timing.uniform(write_cycles: 8, line_cycles: 20, blank_cycles: 256)

// Returns objects that are side by side, and so compete for the slots. Sixteen fill the screen.
fn row(ids: [Int], y: i16 = 100, is_essential: Bool = false) -> List<Object> {
  ids.map(id => Object { id: Id(id), x: i16(id % 16 * 16), y, is_essential })
}

fn ids_below(count: Int) -> List<Int> { List.filled_by(count, id => id) }

fn Multiplexer.losers(edit self, objects: [Object]) -> List<Id> {
  copy @draw(objects, [block]).left_out()
}

test "sixty objects are all drawn, if they're spread down the screen" {
  objects = List.filled_by(60, id => Object { id: Id(id), x: i16(id % 8 * 32), y: i16(id * 3) })
  var multiplexer = Multiplexer(timing)
  frame = multiplexer.draw(objects, [block])
  expect frame.left_out() == [] and frame.writes().size == 240
  expect frame.picture.sum(pixels => pixels.count(pixel => pixel == 1)) == 60 * 16 * 16
}

test "nothing is left over from the last frame" {
  var multiplexer = Multiplexer(timing)
  expect multiplexer.losers(row(ids_below(9))) == [8]
  frame = multiplexer.draw([], [])
  expect frame.writes() == [] and frame.left_out() == []
  expect frame.picture == [[0; screen_width]; screen_height]
}

test "a crowd takes turns, so that each is drawn in eight of every so many frames" {
  count = each(9, 10, 12, 17, 60, 64)
  var multiplexer = Multiplexer(timing), times_hidden = List.filled(count, 0)
  for _ in 0..count {
    for id in multiplexer.losers(row(ids_below(count))) { times_hidden[id] += 1 }
  }

  expect times_hidden == List.filled(count, count - 8)
}

test "an essential object wins, however long the others have waited" {
  var multiplexer = Multiplexer(timing)
  objects = row([0, 1]) + row([2, 3, 4, 5, 6, 7, 8, 9], is_essential: true)
  for _ in 0..5 { expect multiplexer.losers(objects) == [0, 1] }
}

test "an essential object wins even if the others are higher on the screen" {
  var multiplexer = Multiplexer(timing)
  expect multiplexer.losers(row(ids_below(8)) + row([8], y: 110, is_essential: true)) == [7]
}

test "too many essential objects take turns among themselves" {
  var multiplexer = Multiplexer(timing)
  objects = row(ids_below(9), is_essential: true) + row([9])
  for turn in reverse 0..9 { expect multiplexer.losers(objects) == [Id(turn), 9] }
}

test "the one that was hidden longest gets the last slot, and a newcomer waits" {
  var multiplexer = Multiplexer(timing)
  seven = row(ids_below(7), is_essential: true)
  eighth = row([7], is_essential: true)
  expect multiplexer.losers(seven + eighth + row([30])) == [30]
  expect multiplexer.losers(seven + eighth + row([20, 30])) == [20, 30]
  expect multiplexer.losers(seven + row([10, 20, 30])) == [10, 20]
  expect multiplexer.losers(seven + row([10, 20, 30])) == [10, 30]
  expect multiplexer.losers(seven + row([10, 20, 30])) == [20, 30]
}

test "an object that the game blinks still gets its turn" {
  var multiplexer = Multiplexer(timing), times_drawn = 0
  for _ in 0..12 {
    _ = multiplexer.losers(row(ids_below(20)))
    times_drawn += Int(not multiplexer.losers(row(ids_below(21))).has(20))
  }

  expect times_drawn >= 4
}

test "objects that have left the screen cost the rest nothing, even if their boxes haven't" {
  // The art, and a place where its box is on the screen and none of its pixels is.
  (art, x, y) = each(
    ("1111\n1111", i16(-4), i16(0)),
    ("....1111", 252, 0),
    ("1111\n....", 0, -1),
    ("1.\n.1", 255, -1),
    ("....\n1111", 0, 223),
    (".1\n1.", 255, 223),
    ("....", 0, 0),
  )
  gone = List.filled_by(9, n => Object { id: Id(n), x, y, shape: 1 })
  in_view = row([10, 11, 12, 13, 14, 15, 16, 17], y)
  var multiplexer = Multiplexer(timing)
  frame = multiplexer.draw(gone + in_view, [block, Shape.parse(art)])
  expect frame.left_out() == [] and frame.writes().size == 32
}

test "with no spare cycles after the vertical blank, only eight are drawn" {
  var multiplexer = Multiplexer(Timing.uniform(write_cycles: 8, line_cycles: 7, blank_cycles: 9999))
  expect multiplexer.losers(row(ids_below(8), y: 0) + row([8], y: 200)) == [8]
}

test "with enough cycles, all eight slots are reloaded between two lines" {
  var multiplexer = Multiplexer(Timing.uniform(write_cycles: 1, line_cycles: 32, blank_cycles: 32))
  objects = List.filled_by(64, id => Object { id: Id(id), x: 0, y: i16(id / 8 * 16) })
  expect multiplexer.losers(objects) == []
}

test "a sixty-fifth object is refused" {
  var multiplexer = Multiplexer(timing)
  expect multiplexer.losers(row(ids_below(64)) + row([63])) fails :duplicate_id(63)
}

// Returns eight essential bullets at y = 50, which have shape 1, and an ordinary block.
fn bullets_and_block(block_y: i16) -> List<Object> {
  List.filled_by(8, id => Object {
    id: Id(id),
    x: i16(20 * id),
    y: 50,
    shape: 1,
    is_essential: true,
  }) + [Object { id: 8, x: 160, y: block_y }]
}

test "blank rows below a shape's pixels don't hold its slot" {
  bullet = Shape.parse("11\n".repeat(2) + "..\n".repeat(30))
  var multiplexer = Multiplexer(timing)
  for _ in 0..2 {
    frame = multiplexer.draw(bullets_and_block(block_y: 75), [block, bullet])
    expect frame.left_out() == [] and frame.writes().size == 36
  }

  expect bullet.height == 2
}

test "blank rows above them do, and keep them where they were" {
  bullet = Shape.parse("..\n".repeat(30) + "11\n".repeat(2))
  var multiplexer = Multiplexer(timing)
  for _ in 0..2 {
    frame = multiplexer.draw(bullets_and_block(block_y: 50), [block, bullet])
    expect frame.left_out() == [8]
    expect ids_below(screen_height).filter(y => frame.picture[y].has(1)) == [80, 81]
  }

  expect bullet.height == 32
}
