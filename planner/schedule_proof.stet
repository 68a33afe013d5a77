// Why `schedule` loads each object in time and within the spare cycles, and draws just those.
part of schedule

spec fn is_by_deadline(spans: [Span]) -> Bool {
  every later in 0..spans.size {
    every n in 0..later { spans[n].deadline <= spans[later].deadline }
  }
}

// From `now`, there's time for all the loads after the first `done`.
spec fn is_on_time(spans: [Span], done: Int, now: Int) -> Bool {
  opaque

  every to in 0..=max_ticks {
    if due(spans, to) > done { now + registers_per_slot * (due(spans, to) - done) <= to }
  }
}

// Each time that a slot has come free, it has been used by one of these loads or is in `free_at`.
spec fn tracks_slots(free_at: [Int], loaded: [Span]) -> Bool {
  opaque

  every tick in 0..=max_ticks {
    ready(loaded, tick) <= loaded.size + free_before(free_at, tick)
  }
}

spec fn free_before(free_at: [Int], tick: Int) -> Int { free_at.count(free => free < tick) }

proof fn starts_on_time(spans: [Span], free_at: [Int]) {
  require are_proper(spans),
    fits(spans),
    free_at.size == slot_count,
    every free in free_at { free == 0 }
  claim is_on_time(spans, 0, 0) and tracks_slots(free_at, spans[..0])

  // No load has a slot before tick 0, so they're all among the rest.
  prove every to in 0..=max_ticks {
    if due(spans, to) > 0 { registers_per_slot * due(spans, to) <= to }
  }
}

// Waiting for the slot that comes free first never makes a load late.
proof fn stays_on_time(spans: [Span], done: Int, now: Int, free_at: [Int], slot: Int) {
  spec end = max(now, free_at[slot]) + registers_per_slot

  require are_proper(spans), fits(spans), is_by_deadline(spans), 0 <= done < spans.size
  require 0 <= slot < free_at.size, every free in free_at { 0 <= free_at[slot] <= free }
  require is_on_time(spans, done, now), tracks_slots(free_at, spans[..done])

  claim end <= spans[done].deadline
  claim is_on_time(spans, done + 1, end)

  deadline = spans[done].deadline
  prove due(spans, deadline) > done

  // Every slot that came free before then has been used, and no later object ends so soon.
  from = min(free_at[slot], deadline)
  prove ready(spans, from) == ready(spans[..done], from) <= done
  prove every to in 0..=max_ticks {
    if due(spans, to) > done {
      free_at[slot] + registers_per_slot * (due(spans, to) - done) <= to
    }
  } by {
    time_for_the_rest(spans, from, to)
  }
}

// The writes are in order, and each has a tick of its own that's before `now`.
spec fn is_paced(writes: [Write], ticks: Ticks, now: Int) -> Bool {
  opaque

  is_in_order(writes)
    and (every write in writes { ticks.first[write.line] < now })
    and every line in 0..screen_height {
      count_on(writes, line) <= max(0, min(now, ticks.first[line + 1]) - ticks.first[line])
    }
}

proof fn paced_one_more(
  writes: [Write],
  ticks: Ticks,
  timing: Timing,
  now: Int,
  write: Write,
  tick: Int,
) {
  require ticks.is_for(timing), is_paced(writes, ticks, now)
  require 0 <= now <= tick < ticks.first[screen_height], write.line == ticks.lines[tick]
  claim is_paced(writes + [write], ticks, tick + 1)
}

proof fn paced_load(
  writes: [Write],
  ticks: Ticks,
  timing: Timing,
  now: Int,
  load: [Write],
  start: Int,
) {
  require ticks.is_for(timing), is_paced(writes, ticks, now), load.size == registers_per_slot
  require 0 <= now <= start <= ticks.first[screen_height] - registers_per_slot
  require every k in 0..registers_per_slot { load[k].line == ticks.lines[start + k] }
  claim is_paced(writes + load, ticks, start + registers_per_slot)

  // Each of the four writes takes the next tick.
  paced_one_more(writes, ticks, timing, now, load[0], start)                        // x
  paced_one_more(writes + load[..1], ticks, timing, start + 1, load[1], start + 1)  // shape
  paced_one_more(writes + load[..2], ticks, timing, start + 2, load[2], start + 2)  // palette
  paced_one_more(writes + load[..3], ticks, timing, start + 3, load[3], start + 3)  // y
}

proof fn paced_is_paid_for(writes: [Write], ticks: Ticks, timing: Timing, now: Int) {
  require ticks.is_for(timing), is_paced(writes, ticks, now)
  claim is_in_order(writes) and keeps_to_spare_cycles(writes, timing)

  prove every line in 0..screen_height {
    cycles_spent(writes, line, timing) <= timing.spare_cycles[line]
  }
}

proof fn nth_kept(ids: [Id], set: IdSet, position: Int) {
  spec n = ids[..position].count(id => set.has(id))
  spec kept = ids.filter(id => set.has(id))

  require 0 <= position < ids.size, set.has(ids[position])

  claim n < kept.size and kept[n] == ids[position]

  prove ids == ids[..position] + [ids[position]] + ids[position + 1..]
}

spec fn object_with(id: Id, objects: [Object]) -> Object {
  objects.first_where(object => object.id == id) else Object { id, x: 0, y: 0 }
}

// The drawn objects, from the top down.
spec fn from_the_top(drawn: IdSet, order: HeightOrder, objects: [Object]) -> [Object] {
  order.ids().filter(id => drawn.has(id)).map(id => object_with(id, objects))
}

proof fn ready_to_load(
  drawn: IdSet,
  entries: Entries,
  order: HeightOrder,
  objects: [Object],
  shapes: [Shape],
) {
  spec ids = order.ids().filter(id => drawn.has(id))
  spec loaded = from_the_top(drawn, order, objects)
  spec spans = loaded.map(object => span_of(object, shapes, entries.ticks))

  require are_ready(drawn, entries, objects, shapes), order.is_sorted_by(entries.ys)

  claim loaded.map(object => object.id) == ids
  claim every object in loaded { entries.holds(object, shapes) and object.shape < shapes.size }

  claim are_proper(spans) and is_by_deadline(spans) and fits(spans)
  claim is_back_to_front(loaded)

  prove every later in 0..ids.size {
    every n in 0..later { is_above(entries.ys, ids[n], ids[later]) }
  }

  prove every id in ids {
    object_with(id, objects).id == id and entries.holds(object_with(id, objects), shapes)
  }

  list_fits(entries, drawn, ids)
}

// The writes draw just the drawn objects, in whatever order the game listed them.
proof fn shows_the_drawn(
  writes: [Write],
  drawn: IdSet,
  entries: Entries,
  order: HeightOrder,
  objects: [Object],
  shapes: [Shape],
) {
  spec loaded = from_the_top(drawn, order, objects)
  spec shown = with_ids(objects, drawn)

  require are_ready(drawn, entries, objects, shapes), order.is_sorted_by(entries.ys)
  require loads(writes, loaded, shapes)

  claim draws_just(writes, shown, shapes)

  ready_to_load(drawn, entries, order, objects, shapes)
  none_is_missing(order.ids())
  ids = order.ids().filter(id => drawn.has(id))
  filter_is(order.ids(), id => drawn.has(id))
  prove every object in shown { ids.has(object.id) }
  prove every object in shown { loaded.has(object) }
  prove every id in ids { shown.has(object_with(id, objects)) }
  same_objects(loaded, shown)
  loads_are_a_plan(writes, loaded, shown, shapes)
  prove every y in 0..screen_height {
    every x in 0..screen_width {
      is_color_at(color_after(writes, writes.size, shapes, x, y), shown, shapes, x, y)
    }
  } by {
    loads_are_shown(writes, loaded, shapes, loaded.size, x, y)
  }
}

proof fn same_objects(objects: [Object], others: [Object]) {
  require objects.all_distinct(object => object), others.all_distinct(object => object)
  require every object in objects { others.has(object) },
    every object in others { objects.has(object) }
  claim is_permutation(objects, others)
}
