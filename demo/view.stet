// Shows a frame's picture, beside a chart that has a column for each slot. A column has an object's
// color on the lines where the slot draws it, and is white on those where the slot is written.
import sprites { Frame, Shape, screen_height, screen_width, slot_count }

const column_width = 6
const margin = 4

pub const width = screen_width + margin + slot_count * column_width + margin
pub const height = screen_height

// The scene doesn't use the last two palettes, so they hold the view's own colors.
const first_water: u8 = 240
const chart_color: u8 = 224
const idle_color: u8 = 225
const write_color: u8 = 226

pub const colors = all_colors()

fn all_colors() -> [u32; 256] {
  palettes: List<List<u32>> = [
    [0xffd23f, 0xc98a12, 0xb9c4cc, 0x5a4210, 0xa8f0ff],  // the submarine
    [0xf2a6e8, 0xc264c9, 0xffe3fb],                      // the jellyfish
    [0xff8a3d, 0xd9541e, 0xffd9b3, 0x101820],            // four kinds of fish
    [0x7de8c3, 0x2fae8b, 0xe0fff4, 0x101820],
    [0xff6b81, 0xc93a5a, 0xffd6dc, 0x101820],
    [0xb8d4ff, 0x7a9be0, 0xf2f7ff, 0x101820],
    [0x8595ad, 0x4a566e, 0xe3e9f2, 0x101820, 0xffffff],  // the whale
  ]

  var table = [u32(0); 256]
  for index, palette in palettes { table[16 * index + 1..][..palette.size].copy_from(palette) }
  for depth in 0..16 {
    table[first_water + depth] = u32(0x146496 - depth * 0x010406)
  }

  table[chart_color] = 0x0a0e14
  table[idle_color] = 0x1c2430
  table[write_color] = 0xffffff
  table
}

// Returns the view's pixels, a row at a time.
pub fn pixels(frame: Frame, shapes: [Shape]) -> List<u8> {
  chart = slot_chart(frame, shapes)
  var out = List<u8>()
  for line, row in frame.picture {
    water = first_water + u8(line * 16 / screen_height)
    for pixel in row {
      out.push(if pixel == 0 { water } else { pixel })
    }

    out.grow_by(margin, chart_color)
    for color in chart[line] {
      out.grow_by(column_width - 1, color)
      out.push(chart_color)
    }

    out.grow_by(margin, chart_color)
  }

  out
}

// A load's four writes come one after another, so its shape and palette are the last ones seen.
fn slot_chart(frame: Frame, shapes: [Shape]) -> [[u8; slot_count]; screen_height] {
  var chart = [[idle_color; slot_count]; screen_height], rows = 0, color: u8 = 0
  for write in frame.writes() {
    match write.register {
      :x(_) => {}
      :shape(shape) => rows = shapes[shape].height
      :palette(palette) => color = 16 * palette + 1
      :y(y) => for line in max(Int(y), 0)..min(y + rows, screen_height) {
        chart[line][write.slot] = color
      }
    }

    chart[write.line][write.slot] = write_color
  }

  chart
}
