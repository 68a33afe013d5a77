// The planner's clock. A tick is one chance to write a register, and a frame's ticks are numbered
// in the order that the beam meets them. Counting in ticks hides how lines differ in spare cycles.
import ../console/hardware { Line, Timing, registers_per_slot, screen_height, slot_count }

// No slot comes free in the middle of a line's spare cycles, so a line has no use for more ticks
// than would load every slot.
const max_ticks_per_line = slot_count * registers_per_slot
pub const max_ticks = max_ticks_per_line * screen_height

pub type Tick = i16 where 0 <= it <= max_ticks

// first[n] is the first tick of line n's spare cycles, and its last item is the end of the frame.
pub type Ticks {
  pub readonly first: [Tick; screen_height + 1],
  pub readonly lines: [Line; max_ticks],
}

// Each line has a tick for each write that it can pay for and use, and `lines` agrees with `first`.
pub spec fn Ticks.is_for(self, timing: Timing) -> Bool { @is_filled_to(screen_height, timing) }

spec fn Ticks.is_filled_to(self, end: Int, timing: Timing) -> Bool {
  require 0 <= end <= screen_height

  @first[0] == 0
    and (every line in 0..end {
      @first[line + 1] == @first[line] + min(timing.writes_on(line), max_ticks_per_line)
    })
    and (every later in 0..=end {
      every line in 0..later { @first[line] <= @first[later] }
    })
    and every tick in 0..@first[end] {
      @lines[tick] < end and @first[@lines[tick]] <= tick < @first[@lines[tick] + 1]
    }
}

pub fn Ticks.new(timing: Timing) -> Ticks {
  claim never panics
  claim result.is_for(timing)

  var ticks = Ticks { first: [0; screen_height + 1], lines: [0; max_ticks] }
  for line, cycles in timing.spare_cycles {
    invariant ticks.is_filled_to(line, timing) and ticks.first[line] <= line * max_ticks_per_line

    start = ticks.first[line]
    end = Tick(start + min(Int(cycles / timing.write_cycles), max_ticks_per_line))
    ticks.lines[start..end].fill(Line(line))
    ticks.first[line + 1] = end
  }

  ticks
}

// Returns the number of ticks that pass before the beam draws the first row of a shape at y.
pub fn Ticks.deadline(self, y: Int) -> Tick {
  require y < screen_height

  @first[max(y, 0) + 1]
}

// Returns the first tick after the beam has drawn a shape whose last row is just above `bottom`.
pub fn Ticks.release(self, bottom: Int) -> Tick {
  require bottom > 0

  @first[min(bottom, screen_height)]
}

// Returns the line in whose spare cycles a tick falls.
pub fn Ticks.line(self, tick: Int) -> Line { @lines[tick] }
