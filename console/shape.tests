import random

test "art is read a row to a line, and short rows are filled out" {
  shape = Shape.parse(".1f\n\nA0")
  expect shape.height == 3
  expect shape.rows[0] == [0, 1, 15, 0, 0, 0, 0, 0, 0, 0, 0, 0, 0, 0, 0, 0]
  expect shape.rows[1] == [0; 16]
  expect shape.rows[2][..2] == [10, 0]
}

test "the largest shape is accepted, and nothing larger" {
  full_row = "1".repeat(16) + "\n"
  expect Shape.parse(full_row.repeat(32)).rows == [[1; 16]; 32]
  expect Shape.parse(full_row.repeat(33)) fails :too_tall
  expect Shape.parse("1\n1" + full_row) fails :too_wide(1)
}

expect Shape.parse("") fails :no_rows
expect Shape.parse("11\n1.g") fails :bad_pixel(1, 2)

test "a shape ends at its last colored pixel, and has at least one row" {
  expect Shape.parse("1\n.\n2\n0.0\n.").height == 3
  expect Shape.parse("..\n..").height == 1
}

test "blank rows still count toward the limits on art" {
  expect Shape.parse("1\n" + ".\n".repeat(32)) fails :too_tall
  expect Shape.parse("1\n" + ".".repeat(17)) fails :too_wide(1)
}

test "a short row of block characters is refused for them, and not for its width" {
  expect Shape.parse("██████") fails :bad_pixel(0, 0)
}

// The proofs about pictures start from a shape's rows, and so does the model, so neither would see
// a pixel that was misread.
test "any art reads back as the pixels that it was written from" (seed: u64) {
  var rng = random.new(seed), art = "", rows = [[u8(0); 16]; 32]
  var height = 1
  blank_share = rng.below(4)
  for at, edit row in rows[..1 + rng.below(32)] {
    is_blank = rng.below(4) < blank_share
    for edit pixel in row[..rng.below(17)] {
      pixel = if is_blank { 0 } else { u8(rng.below(16)) }
      if pixel != 0 { height = at + 1 }
      art.push(["0123456789abcdef", ".123456789ABCDEF"][rng.below(2)][pixel])
    }

    art.add(["\n", "\r\n"][rng.below(2)])
  }

  shape = Shape.parse(art)
  expect shape.height == height and shape.rows == rows
}

fn refusal(art: Str) -> ArtError? {
  _ = Shape.parse(art) catch problem { return problem }
  none
}

test "art is refused for its height first, and otherwise for its first fault" {
  too_wide = "1".repeat(17)
  (art, reason) = each(
    ("1g\n" + too_wide, "pixel 1 of row 0 isn't a dot or a hex digit"),
    (too_wide + "\n1g", "row 0 has more than 16 pixels"),
    ("g\n".repeat(33), "a shape can have at most 32 rows"),
  )
  expect refusal(art).map(problem => "{problem}") == reason
}

fn is_pixel(symbol: Char) -> Bool { symbol is '.' | '0'..='9' | 'a'..='f' | 'A'..='F' }

// It counts in characters, as the author of the art would.
test "only bad art is refused, and the reason is true of it" (seed: u64) {
  var rng = random.new(seed)
  symbols = [".09aF", ".1g ", "1é█🐟"][rng.below(3)].char_list()
  width = rng.below(19)
  rows = List.filled_by([0, 1, 3, 32, 33][rng.below(5)], _ => {
    List.filled_by(max(width - rng.below(2), 0), _ => symbols[rng.below(symbols.size)])
  })

  var art = ""
  for row in rows {
    for symbol in row { art.push_char(symbol) }
    art.push('\n')
  }

  match refusal(art) {
    none => expect 1 <= rows.size <= 32 and rows.all(row => row.size <= 16 and row.all(is_pixel))
    some(:no_rows) => expect rows.is_empty()
    some(:too_tall) => expect rows.size > 32
    some(:too_wide(row)) => expect rows[row].size > 16
    some(:bad_pixel(row, column)) => expect not is_pixel(rows[row][column])
  }
}
