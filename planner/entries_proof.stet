// Why some ids can be loaded, by the planner's ticks, just if their objects have room on the real
// console.
part of entries

pub proof fn can_load_list(entries: Entries, set: IdSet, ids: [Id]) {
  require fits(entries.spans(ids)),
    every id: Id {
      if set.has(id) { ids.has(id) }
    }

  claim entries.can_load(set)

  prove every some_ids: List<Id> {
    if some_ids.all_distinct(id => id) and some_ids.all(id => set.has(id)) {
      fits(entries.spans(some_ids))
    }
  } by {
    some_fit(entries, some_ids, ids)
  }
}

pub proof fn list_fits(entries: Entries, set: IdSet, ids: [Id]) {
  require entries.can_load(set), ids.all_distinct(id => id), every id in ids { set.has(id) }
  claim fits(entries.spans(ids))

  pigeonhole_in_range(ids, id => id, 0, max_objects)
}

pub proof fn can_load_fewer(entries: Entries, fewer: IdSet, set: IdSet) {
  require every id: Id {
    if fewer.has(id) { set.has(id) }
  }

  claim if entries.can_load(set) { entries.can_load(fewer) }
}

// Leaving objects out never makes the rest harder to load.
proof fn some_fit(entries: Entries, some_ids: [Id], ids: [Id]) {
  require fits(entries.spans(ids)),
    some_ids.all_distinct(id => id),
    every id in some_ids { ids.has(id) }
  claim fits(entries.spans(some_ids))

  prove every to in 0..=max_ticks {
    every from in 0..=to { has_time(entries.spans(some_ids), from, to) }
  } by {
    count_of_some(
      some_ids,
      ids,
      id => entries.by_id[id].deadline <= to and entries.by_id[id].release >= from,
    )
  }
}

// The planner counts at most 32 ticks on a line. That loses nothing, since a band can be split at a
// line that's cut short, and those 32 pay for the eight early loads of its lower part.
proof fn band_has_ticks(
  objects: [Object],
  shapes: [Shape],
  timing: Timing,
  ticks: Ticks,
  first: Int,
  whole_from: Int,
  end: Int,
) {
  require has_room(objects, shapes, timing), ticks.is_for(timing)
  require every object in objects { object.is_on_screen(shapes) }
  require 0 <= first <= whole_from <= end <= screen_height
  require ticks.first[end] - ticks.first[whole_from] == writes_in_band(timing, whole_from, end)
  claim registers_per_slot
      * (count_in_band(objects, shapes, first, end) - if first > 0 { slot_count } else { 0 })
    <= ticks.first[end] - ticks.first[first]
  decreases whole_from

  prove band_has_room(objects, shapes, timing, whole_from, end)

  if whole_from > first {
    line = whole_from - 1
    if ticks.first[line + 1] - ticks.first[line] == timing.writes_on(line) {
      band_has_ticks(objects, shapes, timing, ticks, first, line, end)
    } else {
      band_has_ticks(objects, shapes, timing, ticks, first, line, line)
      prove count_in_band(objects, shapes, first, end)
        <= count_in_band(objects, shapes, first, line)
          + count_in_band(objects, shapes, whole_from, end)
    }
  }
}

// The first line whose ticks start at this one or later.
spec fn line_from(ticks: Ticks, tick: Int) -> Int {
  ticks.first.find_where(start => start >= tick) else screen_height + 1
}

proof fn fits_if_has_room(objects: [Object], shapes: [Shape], timing: Timing, ticks: Ticks) {
  spec spans = objects.map(object => span_of(object, shapes, ticks))

  require has_room(objects, shapes, timing), ticks.is_for(timing)
  require every object in objects { object.is_on_screen(shapes) }

  claim fits(spans)

  prove every to in 0..=max_ticks {
    every from in 0..=to { has_time(spans, from, to) }
  } by {
    end = line_from(ticks, to + 1) - 1
    first = min(line_from(ticks, from), end)
    band_has_ticks(objects, shapes, timing, ticks, first, end, end)

    // Whatever needs a slot during those ticks is in that band of lines.
    prove every object in objects {
      span = span_of(object, shapes, ticks)
      if span.deadline <= to and span.release >= from {
        object.top() < end and object.bottom(shapes) >= first
      }
    }
  }
}

proof fn ticks_are_writes(timing: Timing, ticks: Ticks, first: Int, end: Int) {
  require ticks.is_for(timing), 0 <= first <= end <= screen_height
  claim ticks.first[end] - ticks.first[first] <= writes_in_band(timing, first, end)
  decreases end

  if first < end { ticks_are_writes(timing, ticks, first, end - 1) }
}

proof fn has_room_if_fits(objects: [Object], shapes: [Shape], timing: Timing, ticks: Ticks) {
  spec spans = objects.map(object => span_of(object, shapes, ticks))

  require fits(spans), ticks.is_for(timing)
  require every object in objects { object.is_on_screen(shapes) }

  claim has_room(objects, shapes, timing)

  prove every end in 0..=screen_height {
    every first in 0..=end { band_has_room(objects, shapes, timing, first, end) }
  } by {
    from = Int(ticks.first[first])
    to = Int(ticks.first[end])
    ticks_are_writes(timing, ticks, first, end)
    prove has_time(spans, from, to)

    // Whatever is in that band of lines needs a slot during its ticks.
    prove every object in objects {
      span = span_of(object, shapes, ticks)
      if object.top() < end and object.bottom(shapes) >= first {
        span.deadline <= to and span.release >= from
      }
    }
  }
}

pub proof fn can_load_if_has_room(
  entries: Entries,
  set: IdSet,
  objects: [Object],
  shapes: [Shape],
) {
  require has_room(objects, shapes, entries.timing),
    every object in objects { entries.holds(object, shapes) }
  require every id: Id {
    if set.has(id) {
      any object in objects { object.id == id }
    }
  }

  claim entries.can_load(set)

  ids = objects.map(object => object.id)
  fits_if_has_room(objects, shapes, entries.timing, entries.ticks)
  can_load_list(entries, set, ids)
}

pub proof fn has_room_if_can_load(
  entries: Entries,
  set: IdSet,
  objects: [Object],
  shapes: [Shape],
) {
  require entries.can_load(set), objects.all_distinct(object => object.id)
  require every object in objects { entries.holds(object, shapes) and set.has(object.id) }

  claim has_room(objects, shapes, entries.timing)

  ids = objects.map(object => object.id)
  list_fits(entries, set, ids)
  has_room_if_fits(objects, shapes, entries.timing, entries.ticks)
}
