// What the toy console is: its screen, its slots, and what it costs to write to them.

pub const screen_width = 256
pub const screen_height = 224
pub const slot_count = 8

pub type Line = u8 where it < screen_height
pub type Slot = u8 where it < slot_count
pub type Palette = u8 where it < 16

// Each pixel is 16 * palette + the shape's pixel, or 0 where no object covers it.
pub type Picture = [[u8; screen_width]; screen_height]

// A slot's registers, each with a value for it. Writing y arms the slot, so it goes last. From then
// on the slot is in use, until the beam has drawn the shape's last row.
pub type Register = x(i16) | shape(u8) | palette(Palette) | y(i16)

pub const registers_per_slot = 4

// A write that's made in the spare cycles just before the beam draws a line.
pub data Write { line: Line, slot: Slot, register: Register }

pub type WriteCycles = u32 where it > 0

// spare_cycles[n] are those just before line n, so spare_cycles[0] is the vertical blank. A write
// has to fit within one line's cycles, and those that a line doesn't use are lost.
pub data Timing { write_cycles: WriteCycles, spare_cycles: [u32; screen_height] }

// Returns a timing in which every line after the first has the same spare cycles.
pub fn Timing.uniform(write_cycles: WriteCycles, line_cycles: u32, blank_cycles: u32) -> Timing {
  var spare_cycles = [line_cycles; screen_height]
  spare_cycles[0] = blank_cycles
  Timing { write_cycles, spare_cycles }
}

// How many writes a line's spare cycles pay for.
pub spec fn Timing.writes_on(self, line: Int) -> Int {
  claim result >= 0

  (@spare_cycles.get(line) else 0) / @write_cycles
}
