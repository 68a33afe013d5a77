// Decides whose turn it is, when not every object can be drawn.
import ./ids { Id, IdSet, max_objects, none_is_missing }

pub type Turns {
  // Every id, with the longest wait first. Of two with the same wait, the one that was ahead stays
  // ahead, so one that has just had a wait isn't the next to lose. Breaking ties by id would have
  // the last two of nine objects do all of the flickering.
  pub readonly queue: [Id; max_objects],

  // For each id, the frames in which it has been left out since it was last drawn.
  pub readonly waits: [Int; max_objects] = [0; max_objects],
}
  claim @queue.all_distinct(id => id)
  claim every wait in @waits { wait >= 0 }
  claim every later in 0..max_objects {
    every k in 0..later { @waits[@queue[k]] >= @waits[@queue[later]] }
  }

// One id has waited longer than the other, or as long and is ahead of it in the queue.
pub spec fn Turns.is_ahead(self, id: Id, other: Id) -> Bool {
  if @waits[id] != @waits[other] { return @waits[id] > @waits[other] }
  place(@queue, id) < place(@queue, other)
}

// Of two ids that have the same wait, a newcomer is ahead of one that isn't. Otherwise they're in
// the order that they had in `earlier`.
pub spec fn Turns.keeps_ties_of(self, earlier: Turns, newcomers: IdSet) -> Bool {
  every later in 0..max_objects {
    every k in 0..later {
      if @waits[@queue[k]] == @waits[@queue[later]] {
        earlier.wins_tie(@queue[k], @queue[later], newcomers)
      }
    }
  }
}

pub spec fn Turns.wins_tie(self, id: Id, other: Id, newcomers: IdSet) -> Bool {
  if newcomers.has(id) != newcomers.has(other) { return newcomers.has(id) }
  place(@queue, id) < place(@queue, other)
}

// The wait of the first of these ids in the queue.
pub spec fn Turns.longest_wait(self, ids: IdSet) -> Int {
  first = @queue.find_where(id => ids.has(id)) else return 0
  @waits[@queue[first]]
}

// Nobody has waited, and the lowest id is first.
pub spec fn Turns.is_fresh(self) -> Bool {
  every id: Id { @waits[id] == 0 and @queue[id] == id }
}

// An id's position in a queue.
pub spec fn place(queue: [Id], id: Id) -> Int {
  queue.find_where(other => other == id) else queue.size
}

pub proof fn places_match(queue: [Id]) {
  require queue.size == max_objects, queue.all_distinct(id => id)
  claim every k in 0..max_objects { place(queue, queue[k]) == k }
  claim every id: Id {
    0 <= place(queue, id) < max_objects and queue[place(queue, id)] == id
  }

  none_is_missing(queue)
}

// A wait once one more frame has ended.
spec fn next_wait(wait: Int, is_drawn: Bool, is_left_out: Bool) -> Int {
  if is_drawn { 0 } else if is_left_out { wait + 1 } else { wait }
}

pub fn Turns.new() -> Turns {
  var queue = [Id(0); max_objects]
  for position, edit id in queue { id = Id(position) }
  Turns { queue }
}

// Returns the order in which a frame offers places. `together` has the ids that each one competes
// with as one. A newcomer counts as having the longest of their waits, so that it wins ties for its
// group.
pub fn Turns.offers(self, newcomers: IdSet, together: [IdSet; max_objects]) -> Turns {
  proved require every id: Id {
    if newcomers.has(id) { together[id].has(id) }
  }

  claim never panics
  claim result.keeps_ties_of(self, newcomers)
  claim every id: Id {
    result.waits[id] == if newcomers.has(id) { @longest_wait(together[id]) } else { @waits[id] }
  }

  proof places_match(@queue)
  if newcomers.bits == 0 { return self }

  var waits = @waits, list = [Id(0); max_objects]
  count = newcomers.list_into(edit list)
  for at, id in list[..count] {
    invariant every other: Id {
      waits[other]
        == if list[..at].has(other) { @longest_wait(together[other]) } else { @waits[other] }
    }

    if together[id] == IdSet.of(id) { continue }
    if @queue.find_where(other => together[id].has(other)) is some(first) {
      waits[id] = @waits[@queue[first]]
    }
  }

  @reordered(newcomers, waits)
}

// Ends a frame. An id that's neither drawn nor left out wasn't on the screen, and keeps its wait.
pub fn Turns.record(edit self, drawn: IdSet, left_out: IdSet, newcomers: IdSet = IdSet {}) {
  claim never panics except [wait_overflows]
  claim every id: Id {
    @waits[id] == next_wait((old @waits)[id], drawn.has(id), left_out.has(id))
  }

  claim @keeps_ties_of(old self, newcomers)

  var waits = copy @waits
  for position, edit wait in waits {
    id = Id(position)
    longer = wait.checked_add(Int(left_out.has(id))) else wait_overflows()
    wait = longer * Int(not drawn.has(id))
  }

  self = @reordered(newcomers, waits)
}

// Moves the newcomers to the front, and then sorts by these waits. So a newcomer wins every tie,
// but never passes a longer wait, which would let a stream of them hide an object for good.
fn Turns.reordered(self, newcomers: IdSet, waits: [Int; max_objects]) -> Turns {
  proved require every wait in waits { wait >= 0 }
  claim never panics
  claim result.waits == waits and result.keeps_ties_of(self, newcomers)

  var queue = @queue
  if newcomers.bits != 0 { _ = move_to_front(edit queue, id => newcomers.has(id)) }
  spec order = queue
  prove every later in 0..max_objects {
    every k in 0..later { @wins_tie(order[k], order[later], newcomers) }
  }

  proof places_match(order)

  // This nearly sorts it, though an id that was left out may have overtaken one that was away.
  waiting = move_to_front(edit queue, id => waits[id] > 0)
  for position in 1..waiting {
    invariant keeps_ties(queue, waits, order)
    invariant every k in waiting..max_objects { waits[queue[k]] == 0 }

    // The ids before this position are sorted.
    invariant every later in 0..position {
      every k in 0..later { waits[queue[k]] >= waits[queue[later]] }
    }

    spec before = queue
    id = queue[position]
    var hole = position
    while hole > 0 and waits[queue[hole - 1]] < waits[id] {
      invariant every k in 0..max_objects {
        if k < hole or k > position { queue[k] == before[k] }
      }

      invariant every k in hole + 1..position + 1 {
        queue[k] == before[k - 1] and waits[queue[k]] < waits[id]
      }

      queue[hole] = queue[hole - 1]
      hole -= 1
    }

    queue[hole] = id
  }

  Turns { queue, waits }
}

// Returns how many ids were picked. Those keep their order, and so do the rest.
fn move_to_front(edit queue: [Id; max_objects], is_picked: pure fn(Id) -> Bool) -> Size {
  proved require queue.all_distinct(id => id)
  claim never panics
  claim result <= max_objects and queue.all_distinct(id => id)
  claim every k in 0..max_objects { is_picked(queue[k]) == (k < result) }
  claim every later in 0..max_objects {
    every k in 0..later {
      if later < result or k >= result {
        place(old queue, queue[k]) < place(old queue, queue[later])
      }
    }
  }

  spec before = queue

  var rest = [Id(0); max_objects], picked: Size = 0, rest_count: Size = 0
  for position in 0..max_objects {
    invariant picked + rest_count == position
    invariant every k in position..max_objects { queue[k] == before[k] }
    invariant every k in 0..picked { is_picked(queue[k]) and place(before, queue[k]) < position }
    invariant every k in 0..rest_count {
      not is_picked(rest[k]) and place(before, rest[k]) < position
    }

    // Each of the two lists is in the old order.
    invariant every later in 0..picked {
      every k in 0..later { place(before, queue[k]) < place(before, queue[later]) }
    }

    invariant every later in 0..rest_count {
      every k in 0..later { place(before, rest[k]) < place(before, rest[later]) }
    }

    id = queue[position]
    queue[picked] = id
    rest[rest_count] = id
    picked += Int(is_picked(id))
    rest_count += Int(not is_picked(id))
  }

  queue[picked..].copy_from(rest[..rest_count])
  picked
}

// Any two ids that have the same wait are in the order that they had in `earlier`.
spec fn keeps_ties(queue: [Id], waits: [Int; max_objects], earlier: [Id]) -> Bool {
  every later in 0..queue.size {
    every k in 0..later {
      if waits[queue[k]] == waits[queue[later]] {
        place(earlier, queue[k]) < place(earlier, queue[later])
      }
    }
  }
}

// At sixty frames a second, this takes nearly five billion years.
pub fn wait_overflows() -> never { panic("an object was left out of 2^63 frames running") }
