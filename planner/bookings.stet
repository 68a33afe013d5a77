// Decides whether one more object can be loaded along with those that have been accepted.
//
// Every load takes the same number of ticks, and any slot can hold any object. So no plan beats
// this one: load the objects from the top down, each as early as it can be, into the slot that came
// free first. Its nth load can start once n slots have come free, counting the eight that begin
// empty, and the load before it is done. That only depends on when the objects end, while the time
// by which it has to start only depends on where they begin. So those are two sorted lists, and
// the objects fit if each item of the first is no later than the same item of the second.
import ../console/hardware { registers_per_slot, slot_count }
import ./ids { max_objects }
import ./ticks { Tick, max_ticks }

const load_ticks: i16 = registers_per_slot
const end_of_time = i16.max_value()

// Giving these ranges keeps the overflow guards out of the vector loop.
type Count = i16 where 0 <= it <= max_objects
type Start = i16 where 0 <= it <= max_ticks + load_ticks

// Item n of each list is about the nth load, counting from 1. Item 0 is before all the others, so
// that every load has one before it.
pub type Bookings { earliest: [i16; max_objects + 1], latest: [i16; max_objects + 1] }

pub fn Bookings.new() -> Bookings {
  var earliest = [end_of_time; max_objects + 1], latest = [end_of_time; max_objects + 1]
  for n in 0..=slot_count { earliest[n] = i16(n - 1) * load_ticks }
  latest[0] = -load_ticks
  Bookings { earliest, latest }
}

// Accepts an object that has to be loaded by `deadline`, and that frees its slot at `release`.
// Returns false, and changes nothing, if some load would then be late.
pub simd fn Bookings.try_add(edit self, deadline: Tick, release: Tick) -> Bool {
  require deadline <= release

  // The slot that it frees allows one more load, which goes after those that start before then.
  var count = 0
  for n in 0..max_objects { count += Int(@earliest[n + 1] < release) }
  ahead = Count(count)
  start = Start(max(release, @earliest[ahead] + load_ticks))

  // The loads behind the new one move down the list, and are delayed if they run into it.
  var earliest = [i16(0); max_objects], latest = [i16(0); max_objects], is_late = false
  for n in 0..max_objects {
    delayed = max(@earliest[n], start + (i16(n) - ahead) * load_ticks)
    earliest[n] = if @earliest[n + 1] < release { @earliest[n + 1] } else { delayed }
    latest[n] = max(@latest[n], min(@latest[n + 1], deadline - load_ticks))
    is_late |= earliest[n] > latest[n]
  }

  if is_late { return false }
  @earliest[1..].copy_from(earliest)
  @latest[1..].copy_from(latest)
  true
}
