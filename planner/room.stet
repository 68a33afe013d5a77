// Whether the console has room for some objects, by counting alone. This is only for proofs.
import ../console/hardware { Timing, registers_per_slot, screen_height, slot_count }
import ../console/shape { Shape }
import ./objects { Object }

// No band of the screen needs more writes than its lines pay for.
pub spec fn has_room(objects: [Object], shapes: [Shape], timing: Timing) -> Bool {
  opaque

  every end in 0..=screen_height {
    every first in 0..=end { band_has_room(objects, shapes, timing, first, end) }
  }
}

// Eight of a band's objects can be loaded above it, unless it starts at the top. The rest can't.
pub spec fn band_has_room(
  objects: [Object],
  shapes: [Shape],
  timing: Timing,
  first: Int,
  end: Int,
) -> Bool {
  early = if first > 0 { slot_count } else { 0 }
  registers_per_slot * (count_in_band(objects, shapes, first, end) - early)
    <= writes_in_band(timing, first, end)
}

// The objects that start above line `end`, and whose slots aren't free above line `first`.
pub spec fn count_in_band(objects: [Object], shapes: [Shape], first: Int, end: Int) -> Int {
  objects.count(object => object.top() < end and object.bottom(shapes) >= first)
}

pub spec fn writes_in_band(timing: Timing, first: Int, end: Int) -> Int {
  range_list(first, end).sum(line => timing.writes_on(line))
}

pub proof fn count_of_some<T: Exact>(some_items: [T], items: [T], test: fn(T) -> Bool) {
  require some_items.all_distinct(item => item), every item in some_items { items.has(item) }
  claim some_items.count(test) <= items.count(test)

  pigeonhole(some_items.filter(test), item => item, items.filter(test))
}

// Leaving objects out never takes room away.
pub proof fn fewer_have_room(fewer: [Object], all: [Object], shapes: [Shape], timing: Timing) {
  require has_room(all, shapes, timing), fewer.all_distinct(object => object)
  require every object in fewer { all.has(object) }
  claim has_room(fewer, shapes, timing)

  prove every end in 0..=screen_height {
    every first in 0..=end {
      count_in_band(fewer, shapes, first, end) <= count_in_band(all, shapes, first, end)
    }
  } by {
    count_of_some(fewer, all, object => object.top() < end and object.bottom(shapes) >= first)
  }
}

// Any eight have room, if the vertical blank can load every slot.
pub proof fn eight_have_room(objects: [Object], shapes: [Shape], timing: Timing) {
  require objects.size <= slot_count, timing.writes_on(0) >= registers_per_slot * slot_count
  claim has_room(objects, shapes, timing)
}
