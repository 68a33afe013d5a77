// Decides whether one more object can be loaded along with those that have been accepted.
//
// Every load takes the same number of ticks, and any slot can hold any object. So no plan beats
// this one: load the objects from the top down, each as early as it can be, into the slot that came
// free first. Its nth load can start once n slots have come free, counting the eight that begin
// empty, and the load before it is done. That only depends on when the objects end, while the time
// by which it has to start only depends on where they begin. So those are two sorted lists, and
// the objects fit if each item of the first is no later than the same item of the second.

part bookings_proof

import ../console/hardware { registers_per_slot, slot_count }
import ./ids { max_objects }
import ./spans {
  Span, are_proper, counts_grow, counts_of_one_more, due, fits, has_time, has_time_by_counts, ready,
  time_for_the_rest,
}
import ./ticks { Tick, max_ticks }

const load_ticks: i16 = registers_per_slot
const end_of_time = i16.max_value()

// Giving these ranges keeps the overflow guards out of the vector loop.
type Count = i16 where 0 <= it <= max_objects
type Start = i16 where 0 <= it <= max_ticks + load_ticks

// Item n of each list is about the nth load, counting from 1. Item 0 is before all the others, so
// that every load has one before it.
pub type Bookings {
  earliest: [i16; max_objects + 1],
  latest: [i16; max_objects + 1],
  pub readonly accepted: ProofOnly<List<Span>>,
}
  claim are_proper(@accepted) and fits(@accepted)
  claim is_earliest(@earliest, @accepted) and is_latest(@latest, @accepted)

pub fn Bookings.new() -> Bookings {
  claim never panics
  claim result.accepted == []

  var earliest = [end_of_time; max_objects + 1], latest = [end_of_time; max_objects + 1]
  for n in 0..=slot_count { earliest[n] = i16(n - 1) * load_ticks }
  latest[0] = -load_ticks
  Bookings { earliest, latest, accepted: proof_only([]) }
}

// Accepts an object that has to be loaded by `deadline`, and that frees its slot at `release`.
// Returns false, and changes nothing, if some load would then be late.
pub simd fn Bookings.try_add(edit self, deadline: Tick, release: Tick) -> Bool {
  spec span = Span { deadline, release }
  spec offered = old @accepted + [span]

  require deadline <= release
  proved require @accepted.size < max_objects
  claim never panics
  claim result == fits(offered)
  claim @accepted == if result { offered } else { old @accepted }

  proof earliest_rise(@earliest, @accepted)

  // The slot that it frees allows one more load, which goes after those that start before then.
  var count = 0
  for n in 0..max_objects {
    // The list is sorted, so those are at its front.
    invariant 0 <= count <= n and every k in 0..=n { (@earliest[k] < release) == (k <= count) }

    count += Int(@earliest[n + 1] < release)
  }

  ahead = Count(count)
  start = Start(max(release, @earliest[ahead] + load_ticks))

  // The loads behind the new one move down the list, and are delayed if they run into it.
  var earliest = [i16(0); max_objects], latest = [i16(0); max_objects], is_late = false
  for n in 0..max_objects {
    invariant is_late == any k in 0..n { earliest[k] > latest[k] }

    delayed = max(@earliest[n], start + (i16(n) - ahead) * load_ticks)
    earliest[n] = if @earliest[n + 1] < release { @earliest[n + 1] } else { delayed }
    latest[n] = max(@latest[n], min(@latest[n + 1], deadline - load_ticks))
    is_late |= earliest[n] > latest[n]
  }

  spec next_earliest = [@earliest[0]] + earliest
  spec next_latest = [@latest[0]] + latest
  proof {
    earliest_with(@earliest, next_earliest, @accepted, span, ahead, start)
    latest_with(@latest, next_latest, @accepted, span)
    if not is_late { fits_if_none_is_late(next_earliest, next_latest, offered) }
    if fits(offered) {
      prove every k in 0..max_objects { earliest[k] <= latest[k] } by {
        none_is_late_if_fits(next_earliest, next_latest, offered, k + 1)
      }
    }
  }

  if is_late { return false }
  @earliest[1..].copy_from(earliest)
  @latest[1..].copy_from(latest)
  @accepted = proof_only(offered)
  true
}
