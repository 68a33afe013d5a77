test "a set has just the ids that were added" (added: [Id], id: Id) {
  var set = IdSet {}
  for other in added { set.add(other) }
  expect set.has(id) == added.has(id)
}
