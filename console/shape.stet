// The pictures that a slot can show.

pub const shape_width = 16
pub const max_shape_height = 32

pub type Height = Int where 1 <= it <= max_shape_height

// One byte for each pixel, from 0 to 15. A 0 is transparent.
pub type Row = [u8; shape_width]

const blank_row: Row = [0; shape_width]

pub type Shape { pub readonly height: Height, pub readonly rows: [Row; max_shape_height] }
  claim every row in @rows {
    every pixel in row { pixel < 16 }
  }

  // It holds its slot for `height` rows, which are as few as will draw all of its pixels.
  claim every row in @height..max_shape_height { @rows[row] == blank_row }
  claim @height == 1 or @rows[@height - 1] != blank_row

// The color that a shape gives the picture at one of its own rows and columns, or 0 if none.
pub spec fn Shape.color(self, palette: Int, row: Int, column: Int) -> Int {
  if not (0 <= row < @height and 0 <= column < shape_width) { return 0 }
  if @rows[row][column] == 0 { 0 } else { 16 * palette + @rows[row][column] }
}

// Rows and columns are counted from 0.
pub type ArtError = no_rows | too_tall | too_wide(row: Int) | bad_pixel(row: Int, column: Int)

ArtError is Shown {
  fn text(self) -> Text {
    match self {
      :no_rows => "a shape needs at least one row"
      :too_tall => "a shape can have at most {max_shape_height} rows"
      :too_wide(row) => "row {row} has more than {shape_width} pixels"
      :bad_pixel(row, column) => "pixel {column} of row {row} isn't a dot or a hex digit"
    }
  }
}

// Reads a shape with one row on each line. A pixel is a hex digit, or a dot for 0. A short row is
// transparent on its right. The shape ends at its last colored pixel, or after one row if it has
// none.
pub fn Shape.parse(art: Str) -> Shape fails ArtError {
  claim never panics

  lines = art.lines()
  if lines.is_empty() { fail :no_rows }
  if lines.size > max_shape_height { fail :too_tall }

  var rows = [[u8(0); shape_width]; max_shape_height]
  for row, line in lines {
    // A byte only counts toward the width once it's known to be a pixel.
    for column, symbol in line.bytes {
      pixel = if symbol == '.' { 0 } else { symbol.to_digit(16) else fail :bad_pixel(row, column) }
      if column >= shape_width { fail :too_wide(row) }
      rows[row][column] = u8(pixel)
    }
  }

  last_row = rows.find_last_where(row => row != blank_row) else 0
  Shape { height: last_row + 1, rows }
}
