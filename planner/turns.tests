fn set_of(members: [Id]) -> IdSet {
  var set = IdSet {}
  for id in members { set.add(id) }
  set
}

test "ids that were left out go to the front of the queue, and keep their order" {
  var turns = Turns.new()
  turns.record(drawn: set_of([0, 1]), left_out: set_of([2, 3]), newcomers: IdSet {})
  expect turns.queue[..5] == [2, 3, 0, 1, 4]
  turns.record(drawn: set_of([2, 0]), left_out: set_of([3, 1]), newcomers: IdSet {})
  expect turns.queue[..5] == [3, 1, 2, 0, 4]
  expect turns.waits[..5] == [0, 1, 0, 2, 0]
}

test "an id keeps its wait while it's away, and can be overtaken" {
  var turns = Turns.new()
  turns.record(drawn: IdSet {}, left_out: set_of([5]), newcomers: IdSet {})
  turns.record(drawn: IdSet {}, left_out: set_of([2]), newcomers: IdSet {})
  expect turns.queue[..3] == [5, 2, 0]
  turns.record(drawn: IdSet {}, left_out: set_of([2]), newcomers: IdSet {})
  expect turns.queue[..3] == [2, 5, 0] and turns.waits[5] == 1
}

test "the queue agrees with a stable sort by wait" (frames: [(u64, u64)]) {
  var turns = Turns.new()
  var queue = List.filled_by(max_objects, id => Id(id)), waits = [0; max_objects]
  for (on_screen, chosen) in frames {
    drawn = IdSet { bits: on_screen & chosen }
    left_out = IdSet { bits: on_screen & ~chosen }
    turns.record(drawn, left_out, newcomers: IdSet {})

    for id in queue {
      if drawn.has(id) { waits[id] = 0 } else if left_out.has(id) { waits[id] += 1 }
    }

    queue.sort_by(id => -waits[id])
    expect turns.queue[..] == queue and turns.waits == waits
  }
}

fn all_alone() -> [IdSet; max_objects] {
  var together = [IdSet {}; max_objects]
  for id, edit ids in together { ids.add(Id(id)) }
  together
}

test "newcomers pass those with the same wait, and keep their order" {
  var turns = Turns.new()
  turns.record(drawn: IdSet {}, left_out: set_of([7]), newcomers: IdSet {})
  turns.record(drawn: IdSet {}, left_out: set_of([7, 8, 9]), newcomers: IdSet {})
  expect turns.queue[..5] == [7, 8, 9, 0, 1]
  expect turns.offers(set_of([63, 9, 2]), all_alone()).queue[..8] == [7, 9, 8, 2, 63, 0, 1, 3]

  // A new part of a group with 8 has waited as long as that has.
  var together = all_alone()
  together[63].add(8)
  expect turns.offers(set_of([63, 9, 2]), together).queue[..8] == [7, 9, 63, 8, 2, 0, 1, 3]
}

test "offers and turns agree with a stable sort by wait and then by newness" (
  frames: [(u64, u64)],
) {
  var turns = Turns.new()
  for (left_out, new) in frames {
    newcomers = IdSet { bits: new }
    before = turns
    offers = turns.offers(newcomers, all_alone())
    turns.record(drawn: IdSet {}, left_out: IdSet { bits: left_out }, newcomers)

    expect offers.counted_waits == before.waits
    for (queue, waits) in [(offers.queue, offers.counted_waits), (turns.queue, turns.waits)] {
      expect queue[..] == before.queue.sorted_by(id => (-waits[id], not newcomers.has(id)))
    }
  }
}
