// These are the nine-bit codes 256 (clear), 7, 258 (7 7), 9 and 257 (end), lowest bit first.
expect compress([7, 7, 7, 9]) == [0x00, 0x0f, 0x08, 0x4c, 0x10, 0x10]

test "a file has its header, its colors, its frames and its trailer" {
  var gif = Gif.new(2, 2, [0x123456; 256])
  gif.add_frame([7, 7, 7, 9])
  bytes = gif.finish()
  expect bytes.starts_with(concat(["GIF89a", [2, 0, 2, 0, 0xf7, 0, 0, 0x12, 0x34, 0x56]]))
  expect bytes.ends_with([8, 6, 0x00, 0x0f, 0x08, 0x4c, 0x10, 0x10, 0, 0x3b])
}
