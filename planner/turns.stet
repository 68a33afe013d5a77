// Decides whose turn it is, when not every object can be drawn.
import ./ids { Id, IdSet, max_objects }

pub type Turns {
  // Every id, with the longest wait first. Of two with the same wait, the one that was ahead stays
  // ahead, so one that has just had a wait isn't the next to lose. Breaking ties by id would have
  // the last two of nine objects do all of the flickering.
  pub readonly queue: [Id; max_objects],

  // For each id, the frames in which it has been left out since it was last drawn.
  pub readonly waits: [Int; max_objects] = [0; max_objects],
}

pub fn Turns.new() -> Turns {
  var queue = [Id(0); max_objects]
  for position, edit id in queue { id = Id(position) }
  Turns { queue }
}

// Ends a frame. An id that's in neither set wasn't on the screen, and keeps its wait.
pub fn Turns.record(edit self, drawn: IdSet, left_out: IdSet) {
  // The queue is split in one pass, into those that are waiting and the rest. That nearly sorts it.
  var rest = [Id(0); max_objects], waiting: Size = 0, rest_count: Size = 0
  for position in 0..max_objects {
    id = @queue[position]
    wait = (@waits[id] + Int(left_out.has(id))) * Int(not drawn.has(id))
    @waits[id] = wait
    @queue[waiting] = id
    rest[rest_count] = id
    waiting += Int(wait > 0)
    rest_count += Int(wait == 0)
  }

  @queue[waiting..].copy_from(rest[..rest_count])

  // An id that was left out may have overtaken one that was away.
  for position in 1..waiting {
    id = @queue[position]
    var hole = position
    while hole > 0 and @waits[@queue[hole - 1]] < @waits[id] {
      @queue[hole] = @queue[hole - 1]
      hole -= 1
    }

    @queue[hole] = id
  }
}
