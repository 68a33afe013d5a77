import random

// These are the nine-bit codes 256 (clear), 7, 258 (7 7), 9 and 257 (end), lowest bit first.
expect compress([7, 7, 7, 9]) == [0x00, 0x0f, 0x08, 0x4c, 0x10, 0x10]

test "a file has its header, its colors, its frames and its trailer" {
  var gif = Gif.new(2, 2, [0x123456; 256])
  gif.add_frame([7, 7, 7, 9])
  bytes = gif.finish()
  expect bytes.starts_with(concat(["GIF89a", [2, 0, 2, 0, 0xf7, 0, 0, 0x12, 0x34, 0x56]]))
  expect bytes.ends_with([8, 6, 0x00, 0x0f, 0x08, 0x4c, 0x10, 0x10, 0, 0x3b])
}

// Reads codes as a viewer does. It counts the times that the table is cleared.
fn expand(bytes: [u8]) -> (List<u8>, Int) {
  var pixels = List<u8>(), runs = List<List<u8>>(), last = List<u8>()
  var clears = 0, at = 0, width = 9
  loop {
    var code = 0
    for bit in 0..width {
      code |= Int((bytes[(at + bit) / 8] >> ((at + bit) % 8)) & 1) << bit
    }

    at += width
    if code == 257 { return (pixels, clears) }
    if code == 256 {
      runs = List.filled_by(258, pixel => [u8.wrap(pixel)])
      last = []
      width = 9
      clears += 1
      continue
    }

    run = if code == runs.size { last + [last[0]] } else { copy runs[code] }
    if not last.is_empty() { runs.push(last + [run[0]]) }
    if runs.size == 1 << width and width < 12 { width += 1 }
    pixels.extend(run)
    last = run
  }
}

test "pixels read back, wherever they end among the changes of width and the table's reset" {
  // No two neighbors come twice in this list, so each pixel takes one code.
  pixels = List.filled_by(4096, n => u8.wrap(n * (n / 256 * 2 + 1)))
  size = each(255, 767, 1791, 3839) + each(-1, 0, 1, 2)
  expect expand(compress(pixels[..size])) == (copy pixels[..size], if size > 3839 { 2 } else { 1 })
}

test "pixels with long runs read back, through several resets" {
  var rng = random.new(1)
  pixels = List.filled_by(70_000, _ => u8(rng.below(4)))
  (read_back, clears) = expand(compress(pixels))
  expect read_back == pixels and clears > 2
}
