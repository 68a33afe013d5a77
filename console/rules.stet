// What the console does with a list of writes. Claims use these, and they're never compiled.
import ./hardware { Timing, Write, screen_height }
import ./shape { Shape }

// The console can make all of these writes, and draws every shape that they arm from its top row.
pub spec fn is_legal(writes: [Write], shapes: [Shape], timing: Timing) -> Bool {
  is_in_order(writes)
    and keeps_to_spare_cycles(writes, timing)
    and leaves_slots_in_use_alone(writes, shapes)
    and every k in 0..writes.size { arms_in_time(writes, k, shapes) }
}

pub spec fn is_in_order(writes: [Write]) -> Bool {
  every later in 0..writes.size {
    every k in 0..later { writes[k].line <= writes[later].line }
  }
}

pub spec fn keeps_to_spare_cycles(writes: [Write], timing: Timing) -> Bool {
  every line in 0..screen_height {
    cycles_spent(writes, line, timing) <= timing.spare_cycles[line]
  }
}

pub spec fn cycles_spent(writes: [Write], line: Int, timing: Timing) -> Int {
  writes.sum(write => if write.line == line { Int(timing.write_cycles) } else { 0 })
}

pub spec fn count_on(writes: [Write], line: Int) -> Int {
  writes.count(write => write.line == line)
}

pub proof fn paid_for(writes: [Write], line: Int, timing: Timing) {
  require 0 <= line < screen_height
  claim (cycles_spent(writes, line, timing) <= timing.spare_cycles[line])
    == (count_on(writes, line) <= timing.writes_on(line))
}

// After a slot is armed, no write to it comes before the beam has drawn its shape's last row.
pub spec fn leaves_slots_in_use_alone(writes: [Write], shapes: [Shape]) -> Bool {
  every later in 0..writes.size { finds_slot_free(writes, later, shapes) }
}

pub spec fn finds_slot_free(writes: [Write], later: Int, shapes: [Shape]) -> Bool {
  write = writes.get(later) else return true
  every k in 0..later {
    if writes[k].slot == write.slot { in_use_until(writes, k, shapes) <= write.line }
  }
}

// If write k arms a slot, its shape exists, and the beam hasn't drawn the line of its top row.
pub spec fn arms_in_time(writes: [Write], k: Int, shapes: [Shape]) -> Bool {
  write = writes.get(k) else return true
  :y(y) = write.register else return true
  write.line <= max(y, 0) and held(writes, k, write.slot).shape < shapes.size
}

// The line below the shape that write k arms, or 0 if it arms none.
pub spec fn in_use_until(writes: [Write], k: Int, shapes: [Shape]) -> Int {
  write = writes.get(k) else return 0
  :y(y) = write.register else return 0
  shape = shapes.get(held(writes, k, write.slot).shape) else return 0
  y + shape.height
}

pub spec data Held { x: Int = 0, shape: Int = 0, palette: Int = 0 }

// What a slot's registers hold after the first `count` writes.
pub spec fn held(writes: [Write], count: Int, slot: Int) -> Held {
  decreases count

  last = writes.get(count - 1) else return Held {}
  before = held(writes, count - 1, slot)
  if last.slot != slot { return before }
  match last.register {
    :x(x) => Held { ..before, x }
    :shape(shape) => Held { ..before, shape }
    :palette(palette) => Held { ..before, palette }
    :y(_) => before
  }
}

// The color of a pixel after the first `count` writes. A shape that's armed later is in front.
pub spec fn color_after(writes: [Write], count: Int, shapes: [Shape], x: Int, y: Int) -> Int {
  decreases count

  last = writes.get(count - 1) else return 0
  behind = color_after(writes, count - 1, shapes, x, y)
  :y(top) = last.register else return behind
  slot = held(writes, count - 1, last.slot)
  shape = shapes.get(slot.shape) else return behind
  color = shape.color(slot.palette, y - top, x - slot.x)
  if color == 0 { behind } else { color }
}
