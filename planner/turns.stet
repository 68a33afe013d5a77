// Decides whose turn it is, when not every object can be drawn.
import ./ids { Id, IdSet, max_objects }
import ./queue { Queue, Waits, is_by_wait, places_match, reordered, settles_ties }

// The real waits, which last from frame to frame.
pub type Turns {
  // Of two ids with the same wait, the one that was ahead stays ahead, so one that has just had a
  // wait isn't the next to lose. Breaking ties by id would have the last two of nine objects do all
  // of the flickering.
  pub readonly queue: Queue,

  // For each id, the frames in which it has been left out since it was last drawn.
  pub readonly waits: Waits = [0; max_objects],
}
  claim is_by_wait(@queue, @waits)
  claim every wait in @waits { wait >= 0 }

// The order in which one frame offers places. It's by the waits that the ids count as having in
// that frame, which are the real ones, except that a new part borrows its group's.
pub type Offers { pub readonly queue: Queue, pub readonly counted_waits: Waits }
  claim is_by_wait(@queue, @counted_waits)

// The wait of the first of these ids in the queue.
pub spec fn Turns.longest_wait(self, ids: IdSet) -> Int {
  first = @queue.find_where(id => ids.has(id)) else return 0
  @waits[@queue[first]]
}

// Nobody has waited, and the lowest id is first.
pub spec fn Turns.is_fresh(self) -> Bool {
  every id: Id { @waits[id] == 0 and @queue[id] == id }
}

// A wait once one more frame has ended.
spec fn next_wait(wait: Int, is_drawn: Bool, is_left_out: Bool) -> Int {
  if is_drawn { 0 } else if is_left_out { wait + 1 } else { wait }
}

pub fn Turns.new() -> Turns {
  var queue = [Id(0); max_objects]
  for position, edit id in queue { id = Id(position) }
  Turns { queue }
}

// Returns the order of offers in a frame that has no newcomers.
pub fn Turns.plain_offers(self) -> Offers { Offers { queue: @queue, counted_waits: @waits } }

// Returns the order in which a frame offers places. `together` has the ids that each one competes
// with as one. A newcomer counts as having the longest of their waits, so that it wins ties for its
// group.
pub fn Turns.offers(self, newcomers: IdSet, together: [IdSet; max_objects]) -> Offers {
  proved require every id: Id {
    if newcomers.has(id) { together[id].has(id) }
  }

  claim never panics
  claim settles_ties(result.queue, result.counted_waits, @queue, newcomers)
  claim every id: Id {
    result.counted_waits[id]
      == if newcomers.has(id) { @longest_wait(together[id]) } else { @waits[id] }
  }

  proof places_match(@queue)
  if newcomers.bits == 0 { return @plain_offers() }

  var waits = @waits, list = [Id(0); max_objects]
  count = newcomers.list_into(edit list)
  for at, id in list[..count] {
    invariant every other: Id {
      waits[other]
        == if list[..at].has(other) { @longest_wait(together[other]) } else { @waits[other] }
    }

    if together[id] == IdSet.of(id) { continue }
    if @queue.find_where(other => together[id].has(other)) is some(first) {
      waits[id] = @waits[@queue[first]]
    }
  }

  Offers { queue: reordered(@queue, waits, newcomers), counted_waits: waits }
}

// Ends a frame. An id that's neither drawn nor left out wasn't on the screen, and keeps its wait.
pub fn Turns.record(edit self, drawn: IdSet, left_out: IdSet, newcomers: IdSet) {
  claim never panics except [wait_overflows]
  claim every id: Id {
    @waits[id] == next_wait((old @waits)[id], drawn.has(id), left_out.has(id))
  }

  claim settles_ties(@queue, @waits, old @queue, newcomers)

  var waits = copy @waits
  for position, edit wait in waits {
    id = Id(position)
    longer = wait.checked_add(Int(left_out.has(id))) else wait_overflows()
    wait = longer * Int(not drawn.has(id))
  }

  self = Turns { queue: reordered(@queue, waits, newcomers), waits }
}

// At sixty frames a second, this takes nearly five billion years.
pub fn wait_overflows() -> never { panic("an object was left out of 2^63 frames running") }
