test "a set has just the ids that were added" (added: [Id], id: Id) {
  var set = IdSet {}
  for other in added { set.add(other) }
  expect set.has(id) == added.has(id)
}

test "a set lists its ids in order" (bits: u64) {
  set = IdSet { bits }
  var out = [Id(0); max_objects]
  count = set.list_into(edit out)
  expect out[..count] == List.filled_by(max_objects, id => Id(id)).filter(id => set.has(id))
}
