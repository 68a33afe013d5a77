// What a game sees when it puts objects in groups.
import sprites { Group, Id, Multiplexer, Object, Timing, Write }
import ./helpers { block, essential, join, row, shapes, timing, wall }

// What a frame reports, and how many writes it has.
data Outcome { left_out: List<Id>, too_big: List<Group> = [], writes: Int = 32 }

fn outcome(edit multiplexer: Multiplexer, objects: [Object]) -> Outcome {
  frame = multiplexer.draw(objects, shapes)
  Outcome {
    left_out: copy frame.left_out(),
    too_big: copy frame.too_big(),
    writes: frame.writes().size,
  }
}

// Draws the same objects in each frame, with a new multiplexer.
fn expect_frames(objects: [Object], outcomes: [Outcome]) {
  var multiplexer = Multiplexer(timing)
  for expected in outcomes { expect outcome(edit multiplexer, objects) == expected }
}

test "three groups of three take turns" {
  var objects = row(9)
  for edit object in objects { object.group = Group(object.id / 3) }
  expect_frames(objects, [
    Outcome { left_out: [6, 7, 8], writes: 24 },
    Outcome { left_out: [3, 4, 5], writes: 24 },
    Outcome { left_out: [0, 1, 2], writes: 24 },
    Outcome { left_out: [6, 7, 8], writes: 24 },
  ])
}

test "a group that's refused takes no room, so later objects still fit" {
  var objects = row(11)
  join(edit objects[6..9], 0)
  expect_frames(objects, [
    Outcome { left_out: [6, 7, 8] },
    Outcome { left_out: [5, 9, 10] },
    Outcome { left_out: [2, 3, 4] },
  ])
}

test "a part that has room to itself is left out with the rest of its group" {
  var objects = row(10), multiplexer = Multiplexer(timing)
  join(edit objects[8..], 0)
  objects[9].y = 150
  frame = multiplexer.draw(objects, shapes)
  expect frame.left_out() == [8, 9] and frame.picture[150] == [0; 256]
  expect outcome(edit multiplexer, objects) == Outcome { left_out: [7], writes: 36 }
}

test "a part that's off the screen isn't reported, and doesn't hold the others back" {
  var objects = row(10)
  join(edit objects[7..], 0)
  objects[9].x = 256
  expect_frames(objects, [
    Outcome { left_out: [7, 8], writes: 28 },
    Outcome { left_out: [6] },
    Outcome { left_out: [5] },
  ])
}

test "a part that's off the screen keeps its wait, and doesn't lend it to its group" {
  var objects = row(10), multiplexer = Multiplexer(timing)
  below = Object { ..objects[8], y: 150 }  // This is so that it isn't a newcomer later.
  expect outcome(edit multiplexer, objects[..8] + [below, objects[9]]).left_out == [9]

  join(edit objects[8..], 0)
  objects[9].x = 256
  expect outcome(edit multiplexer, objects).left_out == [8]
  expect outcome(edit multiplexer, objects).left_out == [7]

  // Ids 9 and 7 have each waited for a frame, and 9 wins the tie for the one slot.
  objects = row(10)
  for edit object in objects[..7] { object.is_essential = true }
  expect outcome(edit multiplexer, objects).left_out == [7, 8]
}

test "one essential part makes its group essential, even from off the screen" {
  var objects = row(11)
  join(edit objects[8..], 63)
  objects[10].is_essential = true
  objects[10].x = 256
  expect_frames(objects, [
    Outcome { left_out: [6, 7] },
    Outcome { left_out: [4, 5] },
    Outcome { left_out: [2, 3] },
    Outcome { left_out: [0, 1] },
  ])
}

test "a group that lasts one frame takes the turn of its first part, and waits stay with ids" {
  var objects = row(10), multiplexer = Multiplexer(timing)
  join(edit objects[6..9], 0)
  expect outcome(edit multiplexer, row(10)) == Outcome { left_out: [8, 9] }
  expect outcome(edit multiplexer, objects) == Outcome { left_out: [4, 5] }
  expect outcome(edit multiplexer, row(10)) == Outcome { left_out: [6, 7] }
}

test "the parts of a group that's too big compete alone, until it fits again" {
  var objects = row(10), multiplexer = Multiplexer(timing)
  join(edit objects, 5)
  objects[9].is_essential = true
  expect outcome(edit multiplexer, objects) == Outcome { left_out: [7, 8], too_big: [5] }
  expect outcome(edit multiplexer, objects) == Outcome { left_out: [5, 6], too_big: [5] }
  expect outcome(edit multiplexer, objects) == Outcome { left_out: [3, 4], too_big: [5] }

  for edit object in objects[..2] { object.x = 256 }
  expect outcome(edit multiplexer, objects) == Outcome { left_out: [] }
}

test "a group can have more than eight parts, if there's time to load them" {
  expect_frames(wall(width: 4, height: 3), [Outcome { left_out: [], writes: 48 }])
}

test "a group is too big if there's no time to load it, though no line has nine parts" {
  expect_frames(wall(width: 5, height: 2, group: 1), [
    Outcome { left_out: [8, 9], too_big: [1] },
    Outcome { left_out: [6, 7], too_big: [1] },
  ])
}

test "all 64 groups can be too big, and are listed lowest first" {
  objects = List.filled_by(64, id => Object { id: Id(id), x: 0, y: 50, group: Group(63 - id) })
  var multiplexer = Multiplexer(Timing.uniform(write_cycles: 8, line_cycles: 0, blank_cycles: 24))
  expect outcome(edit multiplexer, objects).too_big == List.filled_by(64, group => Group(group))
  expect outcome(edit multiplexer, []) == Outcome { left_out: [], writes: 0 }
}

const player = Object { id: 63, x: 200, y: 58, is_essential: true }

test "a boss that can't be loaded beside the essential player blinks a part at a time" {
  boss = wall(width: 4, height: 3)
  var multiplexer = Multiplexer(timing)
  for id in [Id(7), 6, 5] {
    expect outcome(edit multiplexer, boss + [player])
      == Outcome { left_out: [id], too_big: [0], writes: 48 }
  }

  expect outcome(edit multiplexer, boss + [Object { ..player, y: 150 }])
    == Outcome { left_out: [], writes: 52 }
}

test "a boss that fills a row blinks a part at a time beside the essential player" {
  var boss = row(8)
  join(edit boss, 0)
  expect_frames(boss + [player], [
    Outcome { left_out: [7], too_big: [0] },
    Outcome { left_out: [6], too_big: [0] },
    Outcome { left_out: [5], too_big: [0] },
  ])
}

test "a boss stays whole, and takes turns with a player of its own kind" {
  is_essential = each(false, true)
  var boss = row(8)
  join(edit boss, 0)
  boss[0].is_essential = is_essential
  expect_frames(boss + [Object { ..player, is_essential }], [
    Outcome { left_out: [63] },
    Outcome { left_out: [0, 1, 2, 3, 4, 5, 6, 7], writes: 4 },
    Outcome { left_out: [63] },
  ])
}

test "a group that fits beside the essential objects isn't made too big by ordinary ones" {
  var objects = row(11)
  join(edit objects[6..9], 0)
  objects[0].is_essential = true
  expect_frames(objects, [
    Outcome { left_out: [6, 7, 8] },
    Outcome { left_out: [5, 9, 10] },
    Outcome { left_out: [2, 3, 4] },
  ])
}

test "a group is judged beside all of an essential group that's drawn, and none that isn't" {
  var objects = row(12)
  join(edit objects[..6], 0)
  join(edit objects[6..9], 1)
  join(edit objects[9..], 2)
  for id in [0, 6] { objects[id].is_essential = true }
  expect_frames(objects, [
    Outcome { left_out: [6, 7, 8, 11], too_big: [2] },
    Outcome { left_out: [0, 1, 2, 3, 4, 5], writes: 24 },
    Outcome { left_out: [6, 7, 8, 10], too_big: [2] },
    Outcome { left_out: [0, 1, 2, 3, 4, 5], writes: 24 },
  ])
}

test "a group of one part is too big while the essential objects leave it no room" {
  var objects = essential(row(8)) + [Object { ..block(8), group: 5 }]
  var multiplexer = Multiplexer(timing)
  expect outcome(edit multiplexer, objects) == Outcome { left_out: [8], too_big: [5] }

  _ = objects.remove(7)
  expect outcome(edit multiplexer, objects) == Outcome { left_out: [] }
}

test "an essential group that's too big only counts against another by its marked parts" {
  var objects = List.filled_by(16, id => Object { ..block(id), x: i16(15 * id) })
  join(edit objects[..9], 0)
  join(edit objects[9..], 1)
  objects[0].is_essential = true
  expect_frames(objects, [
    Outcome { left_out: [8, 9, 10, 11, 12, 13, 14, 15], too_big: [0] },
    Outcome { left_out: [7, 9, 10, 11, 12, 13, 14, 15], too_big: [0] },
    Outcome { left_out: [1, 2, 3, 4, 5, 6, 7, 8], too_big: [0] },
  ])
}

test "an essential group of one part is too big while there are too few cycles above it" {
  part = Object { ..block(0, y: 0), is_essential: true, group: 2 }
  var multiplexer = Multiplexer(Timing.uniform(write_cycles: 8, line_cycles: 20, blank_cycles: 31))
  expect outcome(edit multiplexer, [part]) == Outcome { left_out: [0], too_big: [2], writes: 0 }

  frame = multiplexer.draw([Object { ..part, y: 1 }], shapes)
  expect frame.left_out() == [] and frame.too_big() == []
  expect frame.writes() == [
    Write { line: 0, slot: 0, register: :x(0) },
    Write { line: 0, slot: 0, register: :shape(0) },
    Write { line: 0, slot: 0, register: :palette(0) },
    Write { line: 1, slot: 0, register: :y(1) },
  ]
}
