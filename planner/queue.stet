// Puts the ids in order of their waits. Both the turns and a frame's offers are such an order.
import ./ids { Id, IdSet, max_objects, none_is_missing }

pub type Queue = [Id; max_objects]

// A number of frames for each id.
pub type Waits = [Int; max_objects]

// The queue has every id, with the longest wait first.
pub spec fn is_by_wait(queue: Queue, waits: Waits) -> Bool {
  queue.all_distinct(id => id) and every later in 0..max_objects {
    every k in 0..later { waits[queue[k]] >= waits[queue[later]] }
  }
}

// Of two ids that have the same wait, a newcomer is ahead of one that isn't. Otherwise they're in
// the order that they had in `earlier`.
pub spec fn settles_ties(queue: Queue, waits: Waits, earlier: Queue, newcomers: IdSet) -> Bool {
  every later in 0..max_objects {
    every k in 0..later {
      if waits[queue[k]] == waits[queue[later]] {
        wins_tie(queue[k], queue[later], earlier, newcomers)
      }
    }
  }
}

spec fn wins_tie(id: Id, other: Id, earlier: Queue, newcomers: IdSet) -> Bool {
  if newcomers.has(id) != newcomers.has(other) { return newcomers.has(id) }
  place(earlier, id) < place(earlier, other)
}

// An id's position in a queue.
pub spec fn place(queue: [Id], id: Id) -> Int {
  queue.find_where(other => other == id) else queue.size
}

pub proof fn places_match(queue: [Id]) {
  require queue.size == max_objects, queue.all_distinct(id => id)
  claim every k in 0..max_objects { place(queue, queue[k]) == k }
  claim every id: Id {
    0 <= place(queue, id) < max_objects and queue[place(queue, id)] == id
  }

  none_is_missing(queue)
}

// Moves the newcomers to the front, and then sorts by these waits. So a newcomer wins every tie,
// but never passes a longer wait, which would let a stream of them hide an object for good.
pub fn reordered(earlier: Queue, waits: Waits, newcomers: IdSet) -> Queue {
  proved require earlier.all_distinct(id => id) and every wait in waits { wait >= 0 }
  claim never panics
  claim is_by_wait(result, waits) and settles_ties(result, waits, earlier, newcomers)

  var queue = earlier
  if newcomers.bits != 0 { _ = move_to_front(edit queue, id => newcomers.has(id)) }
  spec order = queue
  prove every later in 0..max_objects {
    every k in 0..later { wins_tie(order[k], order[later], earlier, newcomers) }
  }

  proof places_match(order)

  // This nearly sorts it, though an id that was left out may have overtaken one that was away.
  waiting = move_to_front(edit queue, id => waits[id] > 0)
  for position in 1..waiting {
    // The sort never swaps two ids that have the same wait.
    invariant settles_ties(queue, waits, order, IdSet {})
    invariant every k in waiting..max_objects { waits[queue[k]] == 0 }

    // The ids before this position are sorted.
    invariant every later in 0..position {
      every k in 0..later { waits[queue[k]] >= waits[queue[later]] }
    }

    spec before = queue
    id = queue[position]
    var hole = position
    while hole > 0 and waits[queue[hole - 1]] < waits[id] {
      invariant every k in 0..max_objects {
        if k < hole or k > position { queue[k] == before[k] }
      }

      invariant every k in hole + 1..position + 1 {
        queue[k] == before[k - 1] and waits[queue[k]] < waits[id]
      }

      queue[hole] = queue[hole - 1]
      hole -= 1
    }

    queue[hole] = id
  }

  queue
}

// Returns how many ids were picked. Those keep their order, and so do the rest.
fn move_to_front(edit queue: Queue, is_picked: pure fn(Id) -> Bool) -> Size {
  proved require queue.all_distinct(id => id)
  claim never panics
  claim result <= max_objects and queue.all_distinct(id => id)
  claim every k in 0..max_objects { is_picked(queue[k]) == (k < result) }
  claim every later in 0..max_objects {
    every k in 0..later {
      if later < result or k >= result {
        place(old queue, queue[k]) < place(old queue, queue[later])
      }
    }
  }

  spec before = queue

  var rest = [Id(0); max_objects], picked: Size = 0, rest_count: Size = 0
  for position in 0..max_objects {
    invariant picked + rest_count == position
    invariant every k in position..max_objects { queue[k] == before[k] }
    invariant every k in 0..picked { is_picked(queue[k]) and place(before, queue[k]) < position }
    invariant every k in 0..rest_count {
      not is_picked(rest[k]) and place(before, rest[k]) < position
    }

    // Each of the two lists is in the old order.
    invariant every later in 0..picked {
      every k in 0..later { place(before, queue[k]) < place(before, queue[later]) }
    }

    invariant every later in 0..rest_count {
      every k in 0..later { place(before, rest[k]) < place(before, rest[later]) }
    }

    id = queue[position]
    queue[picked] = id
    rest[rest_count] = id
    picked += Int(is_picked(id))
    rest_count += Int(not is_picked(id))
  }

  queue[picked..].copy_from(rest[..rest_count])
  picked
}
