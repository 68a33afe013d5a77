// Whether the console has room for some objects, by counting alone. This is only for proofs.
import ../console/hardware { Timing, registers_per_slot, screen_height, slot_count }
import ../console/shape { Shape }
import ./objects { Object }

// No band of the screen needs more writes than its lines pay for.
pub spec fn has_room(objects: [Object], shapes: [Shape], timing: Timing) -> Bool {
  opaque

  every end in 0..=screen_height {
    every first in 0..=end { band_has_room(objects, shapes, timing, first, end) }
  }
}

// Eight of a band's objects can be loaded above it, unless it starts at the top. The rest can't.
pub spec fn band_has_room(
  objects: [Object],
  shapes: [Shape],
  timing: Timing,
  first: Int,
  end: Int,
) -> Bool {
  early = if first > 0 { slot_count } else { 0 }
  registers_per_slot * (count_in_band(objects, shapes, first, end) - early)
    <= writes_in_band(timing, first, end)
}

// The objects that start above line `end`, and whose slots aren't free above line `first`.
pub spec fn count_in_band(objects: [Object], shapes: [Shape], first: Int, end: Int) -> Int {
  objects.count(object => object.top() < end and object.bottom(shapes) >= first)
}

pub spec fn writes_in_band(timing: Timing, first: Int, end: Int) -> Int {
  range_list(first, end).sum(line => timing.writes_on(line))
}

pub proof fn count_of_some<T: Exact>(some_items: [T], items: [T], test: fn(T) -> Bool) {
  require some_items.all_distinct(item => item), every item in some_items { items.has(item) }
  claim some_items.count(test) <= items.count(test)

  pigeonhole(some_items.filter(test), item => item, items.filter(test))
}
