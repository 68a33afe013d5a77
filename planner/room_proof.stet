// Why an object that the bookings refuse has no room on the real console.
part of planner

// The planner counts at most 32 ticks on a line. That loses nothing, since a band can be split at a
// line that's cut short, and those 32 pay for the eight early loads of its lower part.
proof fn band_has_ticks(
  objects: [Object],
  shapes: [Shape],
  timing: Timing,
  ticks: Ticks,
  first: Int,
  whole_from: Int,
  end: Int,
) {
  require has_room(objects, shapes, timing), ticks.is_for(timing)
  require every object in objects { object.is_on_screen(shapes) }
  require 0 <= first <= whole_from <= end <= screen_height
  require ticks.first[end] - ticks.first[whole_from] == writes_in_band(timing, whole_from, end)
  claim registers_per_slot
      * (count_in_band(objects, shapes, first, end) - if first > 0 { slot_count } else { 0 })
    <= ticks.first[end] - ticks.first[first]
  decreases whole_from

  prove band_has_room(objects, shapes, timing, whole_from, end)

  if whole_from > first {
    line = whole_from - 1
    if ticks.first[line + 1] - ticks.first[line] == timing.writes_on(line) {
      band_has_ticks(objects, shapes, timing, ticks, first, line, end)
    } else {
      band_has_ticks(objects, shapes, timing, ticks, first, line, line)
      prove count_in_band(objects, shapes, first, end)
        <= count_in_band(objects, shapes, first, line)
          + count_in_band(objects, shapes, whole_from, end)
    }
  }
}

// The first line whose ticks start at this one or later.
spec fn line_from(ticks: Ticks, tick: Int) -> Int {
  ticks.first.find_where(start => start >= tick) else screen_height + 1
}

proof fn fits_if_has_room(objects: [Object], shapes: [Shape], timing: Timing, ticks: Ticks) {
  spec spans = objects.map(object => span_of(object, shapes, ticks))

  require has_room(objects, shapes, timing), ticks.is_for(timing)
  require every object in objects { object.is_on_screen(shapes) }

  claim fits(spans)

  prove every to in 0..=max_ticks {
    every from in 0..=to { has_time(spans, from, to) }
  } by {
    end = line_from(ticks, to + 1) - 1
    first = min(line_from(ticks, from), end)
    band_has_ticks(objects, shapes, timing, ticks, first, end, end)

    // Whatever needs a slot during those ticks is in that band of lines.
    prove every object in objects {
      span = span_of(object, shapes, ticks)
      if span.deadline <= to and span.release >= from {
        object.top() < end and object.bottom(shapes) >= first
      }
    }
  }
}

proof fn has_no_room(
  planner: Planner,
  loser: Object,
  shown: [Object],
  shapes: [Shape],
  drawn: IdSet,
  essential: IdSet,
) {
  spec offered = with_its_betters(loser, shown, planner.turns)

  require planner.is_crowded_out(loser.id, drawn, essential)
  require every object in shown + [loser] {
    planner.holds(object, shapes) and essential.has(object.id) == object.is_essential
  }

  require every id: Id {
    if drawn.has(id) {
      any object in shown { object.id == id }
    }
  }

  claim not has_room(offered, shapes, planner.timing)

  if has_room(offered, shapes, planner.timing) {
    ids = offered.map(object => object.id)
    prove every object in offered { planner.holds(object, shapes) }
    fits_if_has_room(offered, shapes, planner.timing, planner.ticks)

    prove every object in offered { ids.has(object.id) }
    prove every rivals: List<Id> { not planner.crowds_out(rivals, loser.id, drawn, essential) } by {
      some_fit(planner, rivals + [loser.id], ids)
    }
  }
}
