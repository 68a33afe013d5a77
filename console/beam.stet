// The simulated beam. It knows nothing of objects or of how the writes were planned, so it's also a
// check on the planner: it refuses any write that the console couldn't make.
import ./hardware { Line, Palette, Picture, Timing, Write, screen_height, screen_width, slot_count }
import ./rules {
  Held, arms_in_time, color_after, cycles_spent, finds_slot_free, held, in_use_until, is_in_order,
  is_legal, keeps_to_spare_cycles,
}
import ./shape { Shape, shape_width }

pub type Violation = out_of_order | out_of_cycles | slot_in_use | too_late | unknown_shape

// `at` is the position in the list of the write that was refused.
pub data Fault { at: Int, violation: Violation }

Fault is Shown {
  fn text(self) -> Text {
    reason = match @violation {
      :out_of_order => "is for a line that the beam has passed"
      :out_of_cycles => "doesn't fit in its line's spare cycles"
      :slot_in_use => "is to a slot that's in use"
      :too_late => "arms a slot after the beam has passed its top row"
      :unknown_shape => "arms a slot with a shape that doesn't exist"
    }

    "write {@at} {reason}"
  }
}

// The slot is in use until the beam reaches `bottom`, which is the line below its last row.
type Registers { x: i16 = 0, shape: u8 = 0, palette: Palette = 0, bottom: i32 = 0 }

// Sweeps the beam down one frame, in which every register starts at 0. After a fault, the picture
// has the shapes that were armed before it.
//
// The beam jumps from one write to the next. A slot can't change once it's armed, and one that's
// armed later is in front, so each shape is painted whole as it's armed. That's more than twice as
// fast as the beam in beam.tests, which draws a line at a time.
pub simd fn run(writes: [Write], shapes: [Shape], timing: Timing, edit picture: Picture)
    fails Fault {
  claim never panics
  claim fails == not is_legal(writes, shapes, timing)
  claim if succeeds {
    every y in 0..screen_height {
      every x in 0..screen_width {
        picture[y][x] == color_after(writes, writes.size, shapes, x, y)
      }
    }
  }

  for edit pixels in picture { pixels = [0; screen_width] }

  var slots = [Registers {}; slot_count], line: Line = 0, cycles = timing.spare_cycles[0]
  for at, write in writes {
    invariant cycles == timing.spare_cycles[line] - cycles_spent(writes[..at], line, timing)
    invariant every later in line + 1..screen_height {
      cycles_spent(writes[..at], later, timing) == 0
    }

    // The lines that the beam has left behind were within their cycles too.
    invariant keeps_to_spare_cycles(writes[..at], timing)
    invariant every slot in 0..slot_count {
      Held { x: slots[slot].x, shape: slots[slot].shape, palette: slots[slot].palette }
        == held(writes, at, slot)
    }

    invariant every y in 0..screen_height {
      every x in 0..screen_width { picture[y][x] == color_after(writes, at, shapes, x, y) }
    }

    invariant line == if at == 0 { 0 } else { writes[at - 1].line }
    invariant every k in 0..at { writes[k].line <= line and arms_in_time(writes, k, shapes) }
    invariant is_in_order(writes[..at])
    invariant every later in 0..at { finds_slot_free(writes, later, shapes) }

    // A slot is only thought to be in use if one of the writes so far armed it.
    invariant every slot in 0..slot_count {
      slots[slot].bottom <= 0 or any k in 0..at {
        writes[k].slot == slot and in_use_until(writes, k, shapes) == slots[slot].bottom
      }
    }

    invariant every k in 0..at {
      in_use_until(writes, k, shapes) <= max(slots[writes[k].slot].bottom, line)
    }

    if write.line < line { fail Fault { at, violation: :out_of_order } }
    if write.line > line { cycles = timing.spare_cycles[write.line] }
    line = write.line

    if cycles < timing.write_cycles { fail Fault { at, violation: :out_of_cycles } }
    cycles -= timing.write_cycles

    edit slot = slots[write.slot]
    if line < slot.bottom { fail Fault { at, violation: :slot_in_use } }
    match write.register {
      :x(x) => slot.x = x
      :shape(shape) => slot.shape = shape
      :palette(palette) => slot.palette = palette
      :y(y) => {
        // Rows that are above the screen are never drawn, so line 0 is soon enough for them.
        if line > max(y, 0) { fail Fault { at, violation: :too_late } }
        if slot.shape >= shapes.size { fail Fault { at, violation: :unknown_shape } }
        shape = shapes[slot.shape]
        slot.bottom = i32(y + shape.height)
        paint(shape, slot.x, y, slot.palette, edit picture)
      }
    }
  }
}

inline fn paint(shape: Shape, x: i16, y: i16, palette: Palette, edit picture: Picture) {
  claim every line in 0..screen_height {
    is_painted(picture[line], (old picture)[line], shape, palette, line - y, x, shape_width)
  }

  base = palette * 16
  is_within_sides = 0 <= x <= screen_width - shape_width
  for line in max(Int(y), 0)..min(y + shape.height, screen_height) {
    invariant every other in 0..screen_height {
      if other < line {
        is_painted(picture[other], (old picture)[other], shape, palette, other - y, x, shape_width)
      } else {
        picture[other] == (old picture)[other]
      }
    }

    row = shape.rows[line - y]
    edit pixels = picture[line]
    if is_within_sides {
      // Each of these loops is one or two vector instructions.
      var mixed = [u8(0); shape_width]
      for k in 0..shape_width { mixed[k] = pixels[x + k] }
      for k in 0..shape_width {
        mixed[k] = if row[k] == 0 { mixed[k] } else { base | row[k] }
      }

      for k in 0..shape_width { pixels[x + k] = mixed[k] }
    } else {
      for k in max(0, -Int(x))..min(shape_width, screen_width - Int(x)) {
        invariant is_painted(pixels, (old picture)[line], shape, palette, line - y, x, k)

        if row[k] != 0 { pixels[x + k] = base | row[k] }
      }
    }
  }
}

// One row of a shape, as far as column `end`, has been painted at `left` over a line's pixels.
spec fn is_painted(
  pixels: [u8; screen_width],
  behind: [u8; screen_width],
  shape: Shape,
  palette: Int,
  row: Int,
  left: Int,
  end: Int,
) -> Bool {
  every x in 0..screen_width {
    color = shape.color(palette, row, x - left)
    pixels[x] == if color != 0 and x - left < end { color } else { behind[x] }
  }
}
