const shapes = [Shape.parse("12\n.3"), Shape.parse("123456789abcdef1")]
const roomy = Timing.uniform(write_cycles: 1, line_cycles: 99, blank_cycles: 99)

fn load(line: Line, slot: Slot, x: i16, y: i16, shape: u8 = 0, palette: u8 = 0) -> List<Write> {
  registers: List<Register> = [:x(x), :shape(shape), :palette(palette), :y(y)]
  registers.map(register => Write { line, slot, register })
}

// Returns the x, y and value of each pixel that's covered. The picture starts out dirty.
fn covered(writes: [Write], timing: Timing = roomy) -> List<(Int, Int, u8)> {
  var picture = [[u8(9); screen_width]; screen_height], found = List<(Int, Int, u8)>()
  run(writes, shapes, timing, edit picture)
  for y, pixels in picture {
    for x, pixel in pixels {
      if pixel != 0 { found.push((x, y, pixel)) }
    }
  }

  found
}

expect covered([]) == []
expect covered(load(0, 7, 10, 20, palette: 15)) == [(10, 20, 0xf1), (11, 20, 0xf2), (11, 21, 0xf3)]

test "a slot can be reused on the line after its last row, and keeps its other registers" {
  writes = load(0, 3, 10, 20) + [Write { line: 22, slot: 3, register: :y(22) }]
  expect covered(writes)
    == [(10, 20, 1), (11, 20, 2), (11, 21, 3), (10, 22, 1), (11, 22, 2), (11, 23, 3)]
}

test "no register can be written from the arming of a slot until its last row is drawn" {
  register = each(Register.x(0), Register.shape(0), Register.palette(0), Register.y(99))
  writes = load(5, 3, 10, 20) + [Write { line: each(5, 19, 20, 21), slot: 3, register }]
  expect covered(writes) fails Fault { write: 4, violation: :slot_in_use }
}

test "the slot that was armed later is in front, and shows the other through its gaps" {
  expect covered(load(0, 5, 9, 21, palette: 1) + load(0, 2, 10, 20, palette: 2)) == [
    (10, 20, 0x21),
    (11, 20, 0x22),
    (9, 21, 0x11),
    (10, 21, 0x12),
    (11, 21, 0x23),
    (10, 22, 0x13),
  ]
  expect covered(load(0, 5, 0, 0, palette: 1) + load(0, 2, 0, 0, palette: 2))
    == [(0, 0, 0x21), (1, 0, 0x22), (1, 1, 0x23)]
}

test "a shape is cut off only by the edges of the screen" {
  expect covered(load(0, 0, -1, -1)) == [(0, 0, 3)]
  expect covered(load(0, 0, 255, 223)) == [(255, 223, 1)]
  expect covered(load(0, 0, -15, 0, shape: 1)) == [(0, 0, 1)]
  expect covered(load(0, 0, each(0, 240), 0, shape: 1)).size == 16
  expect covered(load(0, 0, each(-1, 241), 0, shape: 1)).size == 15
}

test "a shape that's wholly off the screen draws nothing" {
  expect covered(load(0, 0, each(-32_768, -16, 256, 32_767), 0, shape: 1)) == []
  expect covered(load(0, 0, 0, each(-32_768, -2, 224, 32_767))) == []
}

test "a slot that's armed above the screen is free at once" {
  writes = List.filled(20, Write { line: 0, slot: 0, register: :y(-2) })
  expect covered(writes) == []
}

test "a line's writes have to fit in its own spare cycles" {
  timing = Timing.uniform(write_cycles: 8, line_cycles: 31, blank_cycles: 32)
  expect covered(load(0, 0, 0, 9), timing).size == 3
  expect covered(load(5, 0, 0, 9), timing) fails Fault { write: 3, violation: :out_of_cycles }
}

expect covered(load(10, 0, 0, 9)) fails Fault { write: 3, violation: :too_late }
expect covered(load(1, 0, 0, -1)) fails Fault { write: 3, violation: :too_late }
expect covered(load(0, 0, 0, 0, shape: 2)) fails Fault { write: 3, violation: :unknown_shape }

expect covered(load(5, 0, 0, 9) + load(4, 1, 0, 9)) fails Fault {
  write: 4,
  violation: :out_of_order,
}
