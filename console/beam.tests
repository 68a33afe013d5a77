import random
import ./hardware { Register, Slot }

const shapes = [Shape.parse("12\n.3"), Shape.parse("123456789abcdef1")]
const roomy = Timing.uniform(write_cycles: 1, line_cycles: 99, blank_cycles: 99)

fn load(line: Line, slot: Slot, x: i16, y: i16, shape: u8 = 0, palette: u8 = 0) -> List<Write> {
  registers: List<Register> = [:x(x), :shape(shape), :palette(palette), :y(y)]
  registers.map(register => Write { line, slot, register })
}

// Returns the x, y and value of each pixel that's covered. The picture starts out dirty.
fn covered(writes: [Write], timing: Timing = roomy) -> List<(Int, Int, u8)> {
  var picture = [[u8(9); screen_width]; screen_height], found = List<(Int, Int, u8)>()
  run(writes, shapes, timing, edit picture)
  for y, pixels in picture {
    for x, pixel in pixels {
      if pixel != 0 { found.push((x, y, pixel)) }
    }
  }

  found
}

expect covered([]) == []
expect covered(load(0, 7, 10, 20, palette: 15)) == [(10, 20, 0xf1), (11, 20, 0xf2), (11, 21, 0xf3)]

test "a slot can be reused on the line after its last row, and keeps its other registers" {
  writes = load(0, 3, 10, 20) + [Write { line: 22, slot: 3, register: :y(22) }]
  expect covered(writes)
    == [(10, 20, 1), (11, 20, 2), (11, 21, 3), (10, 22, 1), (11, 22, 2), (11, 23, 3)]
}

test "no register can be written from the arming of a slot until its last row is drawn" {
  register = each(Register.x(0), Register.shape(0), Register.palette(0), Register.y(99))
  writes = load(5, 3, 10, 20) + [Write { line: each(5, 19, 20, 21), slot: 3, register }]
  expect covered(writes) fails Fault { at: 4, violation: :slot_in_use }
}

test "the slot that was armed later is in front, and shows the other through its gaps" {
  expect covered(load(0, 5, 9, 21, palette: 1) + load(0, 2, 10, 20, palette: 2)) == [
    (10, 20, 0x21),
    (11, 20, 0x22),
    (9, 21, 0x11),
    (10, 21, 0x12),
    (11, 21, 0x23),
    (10, 22, 0x13),
  ]
  expect covered(load(0, 5, 0, 0, palette: 1) + load(0, 2, 0, 0, palette: 2))
    == [(0, 0, 0x21), (1, 0, 0x22), (1, 1, 0x23)]
}

test "a shape is cut off only by the edges of the screen" {
  expect covered(load(0, 0, -1, -1)) == [(0, 0, 3)]
  expect covered(load(0, 0, 255, 223)) == [(255, 223, 1)]
  expect covered(load(0, 0, -15, 0, shape: 1)) == [(0, 0, 1)]
  expect covered(load(0, 0, each(0, 240), 0, shape: 1)).size == 16
  expect covered(load(0, 0, each(-1, 241), 0, shape: 1)).size == 15
}

test "a shape that's wholly off the screen draws nothing" {
  expect covered(load(0, 0, each(-32_768, -16, 256, 32_767), 0, shape: 1)) == []
  expect covered(load(0, 0, 0, each(-32_768, -2, 224, 32_767))) == []
}

test "a slot that's armed above the screen is free at once" {
  writes = List.filled(20, Write { line: 0, slot: 0, register: :y(-2) })
  expect covered(writes) == []
}

test "a line's writes have to fit in its own spare cycles" {
  timing = Timing.uniform(write_cycles: 8, line_cycles: 31, blank_cycles: 32)
  expect covered(load(0, 0, 0, 9), timing).size == 3
  expect covered(load(5, 0, 0, 9), timing) fails Fault { at: 3, violation: :out_of_cycles }
}

expect covered(load(10, 0, 0, 9)) fails Fault { at: 3, violation: :too_late }
expect covered(load(1, 0, 0, -1)) fails Fault { at: 3, violation: :too_late }
expect covered(load(0, 0, 0, 0, shape: 2)) fails Fault { at: 3, violation: :unknown_shape }

expect covered(load(5, 0, 0, 9) + load(4, 1, 0, 9)) fails Fault { at: 4, violation: :out_of_order }

data PlainSlot { x: Int = 0, y: Int = 0, shape: Int = 0, palette: u8 = 0 }

// The plain version. It makes one line's writes, draws that line from what the registers then hold,
// and disarms the slots that are finished.
fn run_line_by_line(writes: [Write], timing: Timing) -> Picture {
  var picture = [[u8(0); 256]; 224], slots = [PlainSlot {}; 8], armed = List<Slot>(), at = 0
  for line in 0..224 {
    var cycles = Int(timing.spare_cycles[line])
    while writes.get(at) is some(write) and write.line <= line {
      armed.retain(slot => slots[slot].y + shapes[slots[slot].shape].height > line)
      cycles -= timing.write_cycles
      if write.line < line { fail Fault { at, violation: :out_of_order } }
      if cycles < 0 { fail Fault { at, violation: :out_of_cycles } }
      if armed.has(write.slot) { fail Fault { at, violation: :slot_in_use } }

      edit slot = slots[write.slot]
      match write.register {
        :x(x) => slot.x = x
        :shape(shape) => slot.shape = shape
        :palette(palette) => slot.palette = palette
        :y(y) => {
          if line > 0 and y < line { fail Fault { at, violation: :too_late } }
          if slot.shape >= shapes.size { fail Fault { at, violation: :unknown_shape } }
          slot.y = y
          armed.push(write.slot)
        }
      }

      at += 1
    }

    armed.retain(slot => slots[slot].y + shapes[slots[slot].shape].height > line)
    for index in armed {
      slot = slots[index]
      if slot.y > line { continue }
      for column, pixel in shapes[slot.shape].rows[line - slot.y] {
        x = slot.x + column
        if pixel != 0 and 0 <= x < 256 { picture[line][x] = 16 * slot.palette + pixel }
      }
    }
  }

  picture
}

// The writes are mostly legal, and each kind of fault is rare, so that some lists have none.
fn any_writes(edit rng: random.Rng) -> List<Write> {
  var line = [0, rng.below(224), 215][rng.below(3)], left = [-18, 100, 236][rng.below(3)]
  List.filled_by(rng.below(30), _ => {
    line = (line + if rng.below(80) == 0 { -1 } else { rng.below(3) }).clamp(0, 223)
    register: Register = match rng.below(5) {
      0 => :x(i16(left + rng.below(22)))
      1 => :shape(u8(if rng.below(8) == 0 { 2 } else { rng.below(2) }))
      2 => :palette(Palette(rng.below(16)))
      else => :y(i16(line + if rng.below(20) == 0 { -1 } else { rng.below(3) }))
    }

    Write { line: Line(line), slot: Slot(rng.below(8)), register }
  })
}

fn fault_in(writes: [Write], timing: Timing) -> Fault? {
  _ = covered(writes, timing) catch fault { return fault }
  none
}

test "the beam draws and refuses what one that goes a line at a time does" {
  timing = Timing.uniform(write_cycles: 3, line_cycles: 11, blank_cycles: 12)
  var rng = random.new(1), violations = Set<Violation>(), drawn = 0
  for _ in 0..500 {
    writes = any_writes(edit rng)
    expected = run_line_by_line(writes, timing) catch fault {
      expect fault_in(writes, timing) == fault
      _ = violations.add(fault.violation)
      continue
    }

    var picture = [[u8(9); screen_width]; screen_height]
    run(writes, shapes, timing, edit picture)
    expect picture == expected
    drawn += 1
  }

  expect violations.size == Violation.all.size and drawn > 100
}
