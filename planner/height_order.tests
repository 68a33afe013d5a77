fn HeightOrder.listed(self) -> List<Int> {
  List.filled_by(max_objects, position => Int(@at(position)))
}

test "the order is by y and then by id, whatever came before" (frames: [[i16; max_objects]]) {
  var order = HeightOrder.new()
  for ys in frames {
    _ = order.update(ys)
    expect order.listed() == List.filled_by(max_objects, id => id).sorted_by(id => ys[id])
  }
}

test "a frame only pays for the objects that have passed each other since the last" {
  var order = HeightOrder.new()
  var ys = [i16(0); max_objects]
  for id, edit y in ys { y = i16(200 - 3 * id) }
  expect order.update(ys) == 64 * 63 / 2

  for edit y in ys { y -= 50 }
  expect order.update(ys) == 0

  ys[10] += 7
  expect order.update(ys) == 2
}
