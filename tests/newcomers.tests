// What a game sees when an object comes onto the screen.
import sprites { Multiplexer, Object }
import ./helpers {
  blank_shape, block, blocks, essential, join, losers, row, shapes, small_shape, timing,
}

test "a newcomer is drawn at once, and isn't the next to blink" {
  expect losers([row(8), row(9), row(9), row(9)]) == [[], [7], [6], [5]]
}

test "too many newcomers keep their order among themselves" {
  expect losers([row(2), row(11), row(11)]) == [[], [0, 1, 10], [7, 8, 9]]
}

test "an object that was missing for a frame is a newcomer" {
  expect losers([row(9), row(7) + [block(8)], row(9)]) == [[8], [], [6]]
}

test "an object that had no pixel on the screen is a newcomer" {
  unseen = each(Object { ..block(8), x: 256 }, Object { ..block(8), shape: blank_shape })
  expect losers([row(8) + [unseen], row(9)]) == [[], [7]]
}

test "an object that has only moved or changed its shape isn't a newcomer" {
  elsewhere = Object { ..block(8, y: 150), shape: each(u8(0), small_shape) }
  expect losers([row(8) + [elsewhere], row(9)]) == [[], [8]]
}

test "an object that was left out isn't a newcomer" {
  // Ids 8 and 9 each wait for a frame. 8 is then ahead, but only 9 has been away.
  full = essential(row(8))
  one_slot_left = essential(row(7)) + blocks([8, 9])
  expect losers([full + [block(9)], full + [block(8)], one_slot_left]) == [[9], [8], [8]]
}

test "essential objects come first, new or not" {
  expect losers([essential(row(8)), essential(row(8)) + [block(8)]]) == [[], [8]]
  expect losers([essential(row(8)), essential(row(9))]) == [[], [7]]
}

test "a new part brings its group forward" {
  var objects = row(9)
  join(edit objects[6..], 0)
  expect losers([objects[..8], objects]) == [[], [5]]
}

test "a new part wins a tie for a group that has been waiting" {
  var objects = essential(row(8)) + blocks([8, 9, 10])
  join(edit objects[9..], 0)
  expect losers([objects[..10], objects[..6] + objects[8..]]) == [[8, 9], [8]]
}

test "a new part has only its own wait if its group is too big beside the essential objects" {
  var objects = essential(row(8)) + blocks([8, 9, 10])
  join(edit objects[9..], 0)
  expect losers([objects[..10], objects[..7] + objects[8..]]) == [[8, 9], [9, 10]]
}

test "a refused frame doesn't count as the last frame" {
  var multiplexer = Multiplexer(timing)
  expect multiplexer.draw(row(8), shapes).left_out() == []
  expect multiplexer.draw(row(9) + [block(8)], shapes) fails :duplicate_id(8)
  expect multiplexer.draw(row(9), shapes).left_out() == [7]
}

test "a newcomer doesn't take the place of an object that has been hidden longer" {
  one_slot_left = essential(row(7)) + blocks([8, 9])
  expect losers([essential(row(8)) + [block(8)], one_slot_left, one_slot_left]) == [[8], [9], [8]]
}

test "a newcomer that's drawn beside an object that was hidden longer wins their next tie" {
  both = blocks([8, 9])
  expect losers([essential(row(8)) + [block(8)], both, essential(row(7)) + both]) == [[8], [], [8]]
}

test "a spark is missed if those that are waiting fill its lines, unless it's essential" {
  spark = block(63)
  expect not losers([row(15), row(15) + [spark]])[1].has(63)
  expect losers([row(16), row(16) + [spark]])[1].has(63)
  expect not losers([row(16), row(16) + essential([spark])])[1].has(63)
}

test "a ninth object only blinks once the other eight have" {
  expect losers([row(8)] + List.filled(9, row(9)))[1..].flat_map(ids => ids)
    == [7, 6, 5, 4, 3, 2, 1, 0, 8]
}
