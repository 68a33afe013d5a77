import sprites { Multiplexer, Object, Timing }

test "an object shows in the picture, and in its slot's column" {
  shapes = [Shape.parse("3\n3")]
  var multiplexer = Multiplexer(Timing.uniform(8, 20, 256))
  view = pixels(multiplexer.draw([Object { id: 0, x: 5, y: 2, palette: 1 }], shapes), shapes)
  expect view.size == width * height
  expect view[2 * width + 4..][..3] == [first_water, 0x13, first_water]
  expect List.filled_by(5, line => view[line * width + screen_width + margin])
    == [write_color, idle_color, 0x11, 0x11, idle_color]
}
