// Why `has_room` is a fair test: if any list of writes can load some objects, they have room. This
// is only for proofs, and doesn't depend on how the planner works.
import ../console/hardware { Timing, Write, registers_per_slot, screen_height, slot_count }
import ../console/rules { in_use_until, is_legal }
import ../console/shape { Shape }
import ./objects { Object }
import ./room { band_has_room, count_in_band, has_room, writes_in_band }

// The writes arm a slot with each object's y and shape, and make four writes to the slot for each.
// They may use any slots, take the objects in any order, and mix one load's writes with another's.
pub spec fn is_plan_for(writes: [Write], objects: [Object], shapes: [Shape]) -> Bool {
  is_permutation(armed(writes, writes.size, shapes), objects.map(object => rows_of(object, shapes)))
    and every k, write in writes {
      if write.register is :y(_) { pending(writes, k, write.slot) >= registers_per_slot - 1 }
    }
}

// The lines y..bottom, some of which may be off the screen.
pub spec data Rows { y: Int, bottom: Int }

pub spec fn rows_of(object: Object, shapes: [Shape]) -> Rows {
  Rows { y: object.y, bottom: object.bottom(shapes) }
}

// The rows of each shape that the first `count` writes arm.
pub spec fn armed(writes: [Write], count: Int, shapes: [Shape]) -> [Rows] {
  decreases count

  last = writes.get(count - 1) else return []
  before = armed(writes, count - 1, shapes)
  :y(y) = last.register else return before
  before + [Rows { y, bottom: in_use_until(writes, count - 1, shapes) }]
}

// How many of the first `count` writes have gone to a slot since it was last armed.
pub spec fn pending(writes: [Write], count: Int, slot: Int) -> Int {
  claim result >= 0
  decreases count

  last = writes.get(count - 1) else return 0
  if last.slot != slot { return pending(writes, count - 1, slot) }
  if last.register is :y(_) { 0 } else { pending(writes, count - 1, slot) + 1 }
}

pub proof fn every_plan_takes_room(
  writes: [Write],
  objects: [Object],
  shapes: [Shape],
  timing: Timing,
) {
  require is_legal(writes, shapes, timing), is_plan_for(writes, objects, shapes)
  claim has_room(objects, shapes, timing)

  prove every end in 0..=screen_height {
    every first in 0..=end { band_has_room(objects, shapes, timing, first, end) }
  } by {
    band = Band { first, end }
    permutation_filter(
      armed(writes, writes.size, shapes),
      objects.map(object => rows_of(object, shapes)),
      rows => band.meets(rows),
    )
    prove count_in_band(objects, shapes, first, end)
      == armed(writes, writes.size, shapes).count(rows => band.meets(rows))
    slots_add_up(writes, writes.size, shapes, band)
    slots_pay(writes, shapes, timing, band, slot_count)
    band_is_paid_for(writes, timing, first, end)
  }
}

spec data Band { first: Int, end: Int }

spec fn Band.meets(self, rows: Rows) -> Bool { max(rows.y, 0) < @end and rows.bottom >= @first }

// The loads that each slot can make above the band.
spec fn Band.early(self) -> Int { Int(@first > 0) }

// How many of the first `count` writes arm a slot below `slot_end` with a shape that meets the
// band.
spec fn armings(writes: [Write], count: Int, shapes: [Shape], band: Band, slot_end: Int) -> Int {
  decreases count

  last = writes.get(count - 1) else return 0
  meets = last.register is :y(y)
    and band.meets(Rows { y, bottom: in_use_until(writes, count - 1, shapes) })
  armings(writes, count - 1, shapes, band, slot_end) + Int(last.slot < slot_end and meets)
}

// How many of the first `count` writes are made within the band, to a slot below `slot_end`.
spec fn made(writes: [Write], count: Int, band: Band, slot_end: Int) -> Int {
  decreases count

  last = writes.get(count - 1) else return 0
  made(writes, count - 1, band, slot_end)
    + Int(last.slot < slot_end and band.first <= last.line < band.end)
}

proof fn slots_add_up(writes: [Write], count: Int, shapes: [Shape], band: Band) {
  require 0 <= count <= writes.size
  claim armings(writes, count, shapes, band, slot_count)
    == armed(writes, count, shapes).count(rows => band.meets(rows))
  claim made(writes, count, band, slot_count)
    == writes[..count].count(write => band.first <= write.line < band.end)
  claim armings(writes, count, shapes, band, 0) == 0 and made(writes, count, band, 0) == 0
  decreases count

  if count > 0 { slots_add_up(writes, count - 1, shapes, band) }
}

// Once a slot has been armed for the band, it can't be written above the band. So each later load
// of it for the band takes four of the band's writes.
proof fn slot_pays(
  writes: [Write],
  count: Int,
  shapes: [Shape],
  timing: Timing,
  band: Band,
  slot: Int,
) {
  spec loads =
    armings(writes, count, shapes, band, slot + 1) - armings(writes, count, shapes, band, slot)
  spec paid = made(writes, count, band, slot + 1) - made(writes, count, band, slot)
  spec owed = registers_per_slot * (loads - band.early())

  require is_legal(writes, shapes, timing), 0 <= count <= writes.size, 0 <= band.first
  require every k, write in writes {
    if write.register is :y(_) { pending(writes, k, write.slot) >= registers_per_slot - 1 }
  }

  claim 0 <= loads and 0 <= paid and owed <= paid
  claim if loads > 0 {
    any k in 0..count {
      writes[k].slot == slot and in_use_until(writes, k, shapes) >= band.first
    }
  }

  claim if loads >= band.early() and (count == 0 or writes[count - 1].line < band.end) {
    owed + pending(writes, count, slot) <= paid
  }

  decreases count

  if count > 0 { slot_pays(writes, count - 1, shapes, timing, band, slot) }
}

proof fn slots_pay(writes: [Write], shapes: [Shape], timing: Timing, band: Band, slot_end: Int) {
  require is_legal(writes, shapes, timing), 0 <= band.first, 0 <= slot_end
  require every k, write in writes {
    if write.register is :y(_) { pending(writes, k, write.slot) >= registers_per_slot - 1 }
  }

  claim registers_per_slot * (
    armings(writes, writes.size, shapes, band, slot_end) - if band.first > 0 { slot_end } else { 0 }
  ) <= made(writes, writes.size, band, slot_end)
  decreases slot_end

  if slot_end > 0 {
    slots_pay(writes, shapes, timing, band, slot_end - 1)
    slot_pays(writes, writes.size, shapes, timing, band, slot_end - 1)
  }
}

proof fn band_is_paid_for(writes: [Write], timing: Timing, first: Int, end: Int) {
  require rules.keeps_to_spare_cycles(writes, timing), 0 <= first <= end <= screen_height
  claim writes.count(write => first <= write.line < end) <= writes_in_band(timing, first, end)
  decreases end

  if first < end {
    band_is_paid_for(writes, timing, first, end - 1)
    rules.paid_for(writes, end - 1, timing)
    prove writes.count(write => first <= write.line < end)
      == writes.count(write => first <= write.line < end - 1) + rules.count_on(writes, end - 1)
  }
}
