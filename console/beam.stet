// The simulated beam. It knows nothing of objects or of how the writes were planned, so it's also a
// check on the planner: it refuses any write that the console couldn't make.
import ./hardware {
  Line, Picture, Register, Slot, Timing, Write, screen_height, screen_width, slot_count,
}
import ./shape { Row, Shape, shape_width }

pub type Violation = out_of_order | out_of_cycles | slot_in_use | too_late | unknown_shape

// `write` is the position in the list of the write that was refused.
pub data Fault { write: Int, violation: Violation }

Fault is Shown {
  fn text(self) -> Text {
    reason = match @violation {
      :out_of_order => "is for a line that the beam has passed"
      :out_of_cycles => "doesn't fit in its line's spare cycles"
      :slot_in_use => "is to a slot that's in use"
      :too_late => "arms a slot after the beam has passed its top row"
      :unknown_shape => "arms a slot with a shape that doesn't exist"
    }

    "write {@write} {reason}"
  }
}

// The slot is in use until the beam reaches `bottom`, which is the line below its last row.
type Registers { x: i16 = 0, y: i16 = 0, shape: u8 = 0, palette: u8 = 0, bottom: i32 = 0 }

type Chip {
  slots: [Registers; slot_count] = [Registers {}; slot_count],

  // The slots that are in use, in the order they were armed. A later one is drawn in front.
  armed: [Slot; slot_count] = [0; slot_count],
  armed_count: Size = 0,
}

// Sweeps the beam down one frame, making each write as its line comes up. Every register starts
// at 0. After a fault, the picture is only drawn as far as the beam had come.
pub fn run(writes: [Write], shapes: [Shape], timing: Timing, edit picture: Picture) fails Fault {
  var chip = Chip {}, next: Size = 0
  for line in 0..screen_height {
    var cycles = timing.spare_cycles[line]
    while next < writes.size and writes[next].line <= line {
      write = writes[next]
      if write.line < line { fail Fault { write: next, violation: :out_of_order } }
      if cycles < timing.write_cycles { fail Fault { write: next, violation: :out_of_cycles } }
      chip.apply(write, shapes) catch violation { fail Fault { write: next, violation } }
      cycles -= timing.write_cycles
      next += 1
    }

    chip.draw_line(Line(line), shapes, edit picture[line])
  }
}

fn Chip.apply(edit self, write: Write, shapes: [Shape]) fails Violation {
  edit slot = @slots[write.slot]
  if write.line < slot.bottom { fail :slot_in_use }

  match write.register {
    :x(x) => slot.x = x
    :shape(shape) => slot.shape = shape
    :palette(palette) => slot.palette = palette
    :y(y) => {
      // Rows that are above the screen are never drawn, so line 0 is soon enough for them.
      if write.line > max(y, 0) { fail :too_late }
      shape = shapes.get(slot.shape) else fail :unknown_shape
      slot.y = y
      slot.bottom = i32(y + shape.height)
      if slot.bottom > 0 {
        @armed[@armed_count] = write.slot
        @armed_count += 1
      }
    }
  }
}

// Draws one line, and disarms the slots that end on it.
fn Chip.draw_line(edit self, line: Line, shapes: [Shape], edit pixels: [u8; screen_width]) {
  pixels.fill(0)

  var kept: Size = 0
  for position in 0..@armed_count {
    index = @armed[position]
    slot = @slots[index]
    if slot.y <= line {
      draw_row(shapes[slot.shape].rows[Int(line) - slot.y], slot.x, slot.palette, edit pixels)
    }

    @armed[kept] = index
    kept += Int(slot.bottom > Int(line) + 1)
  }

  @armed_count = kept
}

fn draw_row(row: Row, x: Int, palette: u8, edit pixels: [u8; screen_width]) {
  for column in max(0, -x)..min(shape_width, screen_width - x) {
    if row[column] != 0 { pixels[x + column] = palette * 16 + row[column] }
  }
}
