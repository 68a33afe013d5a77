// Each limit that README.md warns of, and what it says that a game can do about it.
import sprites { Object, Timing }
import ./helpers { block, essential, losers, row, tall_shape, timing, wall }

const bystander = block(63, y: 58)
const spark = Object { ..bystander, is_essential: true }

fn player(width: Int, height: Int) -> List<Object> { essential(wall(width, height)) }

// Returns the same player, 4 wide, with its top two rows of blocks made of four tall shapes.
fn player_of_tall_shapes(height: Int) -> List<Object> {
  parts = player(4, height)
  parts[..4].map(part => Object { ..part, shape: tall_shape }) + parts[8..]
}

test "an essential player 4 wide and 2 tall hides a lone block for good" {
  expect losers(List.filled(600, player(4, 2) + [bystander])).all(ids => ids == [63])
}

test "a player hides no lone block if it's narrower or of tall shapes, or lines have more cycles" {
  (parts, console) = each(
    (player(3, 2), timing),
    (player_of_tall_shapes(2), timing),
    (player(4, 2), Timing.uniform(write_cycles: 8, line_cycles: 32, blank_cycles: 256)),
  )
  for y in i16(30)..90 {
    expect losers([parts + [Object { ..bystander, y }]], console) == [[]]
  }
}

test "an essential spark takes all twelve parts of an essential player out of its frame" {
  parts = player(4, 3)
  expect losers([parts, parts + [spark], parts]) == [[], parts.map(part => part.id), []]
}

test "an essential spark costs a player just one part if it has no group, or the spark joins it" {
  parts = player(4, 3)
  loose = parts.map(part => Object { ..part, group: none })
  expect losers([loose, loose + [spark]]) == [[], [7]]
  expect losers([parts, parts + [Object { ..spark, group: 0 }]]) == [[], [7]]
}

test "a spark costs a player nothing if the player is of tall shapes, or the spark is ordinary" {
  tall = player_of_tall_shapes(3)
  expect losers([tall, tall + [spark]]) == [[], []]
  expect losers([player(4, 3), player(4, 3) + [bystander]]) == [[], [63]]
}

// Returns how many frames an object is drawn in, if it joins a row for `life` frames.
fn times_seen(object: Object, life: Int, row_size: Int) -> Int {
  crowd = row(row_size, object.y)
  frames = List.filled(10, crowd) + List.filled(life, crowd + [object])
  losers(frames)[10..].count(ids => not ids.has(object.id))
}

test "an object that lasts 2 frames in a row of 24 is never seen" {
  expect times_seen(bystander, life: 2, row_size: 24) == 0
}

test "an object is seen in any row if it lasts eight frames, or is essential" {
  row_size = each(0..64)
  expect times_seen(bystander, life: 8, row_size) > 0
  expect times_seen(spark, life: 2, row_size) == 2
}
