// Decides whose turn it is, when not every object can be drawn.
import ./ids { Id, IdSet, max_objects, none_is_missing }

pub type Turns {
  // Every id, with the longest wait first. Of two with the same wait, the one that was ahead stays
  // ahead, so one that has just had a wait isn't the next to lose. Breaking ties by id would have
  // the last two of nine objects do all of the flickering.
  pub readonly queue: [Id; max_objects],

  // For each id, the frames in which it has been left out since it was last drawn.
  pub readonly waits: [Int; max_objects] = [0; max_objects],
}
  claim @queue.all_distinct(id => id)
  claim every wait in @waits { wait >= 0 }
  claim every later in 0..max_objects {
    every k in 0..later { @waits[@queue[k]] >= @waits[@queue[later]] }
  }

// One id has waited longer than the other, or as long and is ahead of it in the queue.
pub spec fn Turns.is_ahead(self, id: Id, other: Id) -> Bool {
  if @waits[id] != @waits[other] { return @waits[id] > @waits[other] }
  place(@queue, id) < place(@queue, other)
}

pub spec fn Turns.keeps_ties_of(self, earlier: Turns) -> Bool {
  keeps_ties(@queue, @waits, earlier.queue)
}

// Nobody has waited, and the lowest id is first.
pub spec fn Turns.is_fresh(self) -> Bool {
  every id: Id { @waits[id] == 0 and @queue[id] == id }
}

// An id's position in a queue.
pub spec fn place(queue: [Id], id: Id) -> Int {
  queue.find_where(other => other == id) else queue.size
}

pub proof fn places_match(queue: [Id]) {
  require queue.size == max_objects, queue.all_distinct(id => id)
  claim every k in 0..max_objects { place(queue, queue[k]) == k }
  claim every id: Id {
    0 <= place(queue, id) < max_objects and queue[place(queue, id)] == id
  }

  none_is_missing(queue)
}

// A wait once one more frame has ended.
spec fn next_wait(wait: Int, is_drawn: Bool, is_left_out: Bool) -> Int {
  if is_drawn { 0 } else if is_left_out { wait + 1 } else { wait }
}

pub fn Turns.new() -> Turns {
  var queue = [Id(0); max_objects]
  for position, edit id in queue { id = Id(position) }
  Turns { queue }
}

// Returns these turns with each newcomer ahead of the others that have the same wait. It never
// passes a longer wait, or a stream of newcomers could hide an object for good.
pub fn Turns.favoring(self, newcomers: IdSet) -> Turns {
  if newcomers.bits == 0 { return self }

  // Within each run of equal waits, the others are held back until the run ends.
  var queue = @queue, held = [Id(0); max_objects], placed: Size = 0, held_count: Size = 0
  for position, id in @queue {
    if position > 0 and @waits[id] != @waits[@queue[position - 1]] {
      queue[placed..position].copy_from(held[..held_count])
      placed = position
      held_count = 0
    }

    queue[placed] = id
    held[held_count] = id
    placed += Int(newcomers.has(id))
    held_count += Int(not newcomers.has(id))
  }

  queue[placed..].copy_from(held[..held_count])
  Turns { queue, waits: @waits }
}

// Ends a frame. An id that's in neither set wasn't on the screen, and keeps its wait.
pub fn Turns.record(edit self, drawn: IdSet, left_out: IdSet) {
  claim never panics except [wait_overflows]
  claim every id: Id {
    @waits[id] == next_wait((old @waits)[id], drawn.has(id), left_out.has(id))
  }

  claim @keeps_ties_of(old self)

  spec queue = @queue
  proof places_match(queue)

  // The queue is split in one pass, into those that are waiting and the rest. That nearly sorts it.
  var rest = [Id(0); max_objects], waiting: Size = 0, rest_count: Size = 0
  for position in 0..max_objects {
    invariant waiting + rest_count == position
    invariant every k in position..max_objects { @queue[k] == queue[k] }
    invariant every id: Id {
      @waits[id]
        == if place(queue, id) < position {
          next_wait((old @waits)[id], drawn.has(id), left_out.has(id))
        } else {
          (old @waits)[id]
        }
    }

    invariant every k in 0..waiting { @waits[@queue[k]] > 0 and place(queue, @queue[k]) < position }
    invariant every k in 0..rest_count { @waits[rest[k]] == 0 and place(queue, rest[k]) < position }
    invariant every later in 0..waiting {
      every k in 0..later { place(queue, @queue[k]) < place(queue, @queue[later]) }
    }

    invariant every later in 0..rest_count {
      every k in 0..later { place(queue, rest[k]) < place(queue, rest[later]) }
    }

    id = @queue[position]
    longer = @waits[id].checked_add(Int(left_out.has(id))) else wait_overflows()
    wait = longer * Int(not drawn.has(id))
    @waits[id] = wait
    @queue[waiting] = id
    rest[rest_count] = id
    waiting += Int(wait > 0)
    rest_count += Int(wait == 0)
  }

  @queue[waiting..].copy_from(rest[..rest_count])

  // An id that was left out may have overtaken one that was away.
  for position in 1..waiting {
    invariant keeps_ties(@queue, @waits, queue)
    invariant every k in waiting..max_objects { @waits[@queue[k]] == 0 }
    invariant every later in 0..position {
      every k in 0..later { @waits[@queue[k]] >= @waits[@queue[later]] }
    }

    spec before = @queue
    id = @queue[position]
    var hole = position
    while hole > 0 and @waits[@queue[hole - 1]] < @waits[id] {
      invariant every k in 0..max_objects {
        if k < hole or k > position { @queue[k] == before[k] }
      }

      invariant every k in hole + 1..position + 1 {
        @queue[k] == before[k - 1] and @waits[@queue[k]] < @waits[id]
      }

      @queue[hole] = @queue[hole - 1]
      hole -= 1
    }

    @queue[hole] = id
  }
}

// Any two ids that have the same wait are in the order that they had in `earlier`.
spec fn keeps_ties(queue: [Id], waits: [Int; max_objects], earlier: [Id]) -> Bool {
  every later in 0..queue.size {
    every k in 0..later {
      if waits[queue[k]] == waits[queue[later]] {
        place(earlier, queue[k]) < place(earlier, queue[later])
      }
    }
  }
}

// At sixty frames a second, this takes nearly five billion years.
pub fn wait_overflows() -> never { panic("an object was left out of 2^63 frames running") }
