// Why the bookings refuse just what has no room on the real console.
part of planner

// The planner counts at most 32 ticks on a line. That loses nothing, since a band can be split at a
// line that's cut short, and those 32 pay for the eight early loads of its lower part.
proof fn band_has_ticks(
  objects: [Object],
  shapes: [Shape],
  timing: Timing,
  ticks: Ticks,
  first: Int,
  whole_from: Int,
  end: Int,
) {
  require has_room(objects, shapes, timing), ticks.is_for(timing)
  require every object in objects { object.is_on_screen(shapes) }
  require 0 <= first <= whole_from <= end <= screen_height
  require ticks.first[end] - ticks.first[whole_from] == writes_in_band(timing, whole_from, end)
  claim registers_per_slot
      * (count_in_band(objects, shapes, first, end) - if first > 0 { slot_count } else { 0 })
    <= ticks.first[end] - ticks.first[first]
  decreases whole_from

  prove band_has_room(objects, shapes, timing, whole_from, end)

  if whole_from > first {
    line = whole_from - 1
    if ticks.first[line + 1] - ticks.first[line] == timing.writes_on(line) {
      band_has_ticks(objects, shapes, timing, ticks, first, line, end)
    } else {
      band_has_ticks(objects, shapes, timing, ticks, first, line, line)
      prove count_in_band(objects, shapes, first, end)
        <= count_in_band(objects, shapes, first, line)
          + count_in_band(objects, shapes, whole_from, end)
    }
  }
}

// The first line whose ticks start at this one or later.
spec fn line_from(ticks: Ticks, tick: Int) -> Int {
  ticks.first.find_where(start => start >= tick) else screen_height + 1
}

proof fn fits_if_has_room(objects: [Object], shapes: [Shape], timing: Timing, ticks: Ticks) {
  spec spans = objects.map(object => span_of(object, shapes, ticks))

  require has_room(objects, shapes, timing), ticks.is_for(timing)
  require every object in objects { object.is_on_screen(shapes) }

  claim fits(spans)

  prove every to in 0..=max_ticks {
    every from in 0..=to { has_time(spans, from, to) }
  } by {
    end = line_from(ticks, to + 1) - 1
    first = min(line_from(ticks, from), end)
    band_has_ticks(objects, shapes, timing, ticks, first, end, end)

    // Whatever needs a slot during those ticks is in that band of lines.
    prove every object in objects {
      span = span_of(object, shapes, ticks)
      if span.deadline <= to and span.release >= from {
        object.top() < end and object.bottom(shapes) >= first
      }
    }
  }
}

proof fn ticks_are_writes(timing: Timing, ticks: Ticks, first: Int, end: Int) {
  require ticks.is_for(timing), 0 <= first <= end <= screen_height
  claim ticks.first[end] - ticks.first[first] <= writes_in_band(timing, first, end)
  decreases end

  if first < end { ticks_are_writes(timing, ticks, first, end - 1) }
}

proof fn has_room_if_fits(objects: [Object], shapes: [Shape], timing: Timing, ticks: Ticks) {
  spec spans = objects.map(object => span_of(object, shapes, ticks))

  require fits(spans), ticks.is_for(timing)
  require every object in objects { object.is_on_screen(shapes) }

  claim has_room(objects, shapes, timing)

  prove every end in 0..=screen_height {
    every first in 0..=end { band_has_room(objects, shapes, timing, first, end) }
  } by {
    from = Int(ticks.first[first])
    to = Int(ticks.first[end])
    ticks_are_writes(timing, ticks, first, end)
    prove has_time(spans, from, to)

    // Whatever is in that band of lines needs a slot during its ticks.
    prove every object in objects {
      span = span_of(object, shapes, ticks)
      if object.top() < end and object.bottom(shapes) >= first {
        span.deadline <= to and span.release >= from
      }
    }
  }
}

proof fn can_load_if_has_room(planner: Planner, set: IdSet, objects: [Object], shapes: [Shape]) {
  require has_room(objects, shapes, planner.timing),
    every object in objects { planner.holds(object, shapes) }
  require every id: Id {
    if set.has(id) {
      any object in objects { object.id == id }
    }
  }

  claim planner.can_load(set)

  ids = objects.map(object => object.id)
  fits_if_has_room(objects, shapes, planner.timing, planner.ticks)
  can_load_list(planner, set, ids)
}

proof fn has_room_if_can_load(planner: Planner, set: IdSet, objects: [Object], shapes: [Shape]) {
  require planner.can_load(set), objects.all_distinct(object => object.id)
  require every object in objects { planner.holds(object, shapes) and set.has(object.id) }

  claim has_room(objects, shapes, planner.timing)

  ids = objects.map(object => object.id)
  list_fits(planner, set, ids)
  has_room_if_fits(objects, shapes, planner.timing, planner.ticks)
}

// Each object on the screen has been entered.
spec fn Planner.has_entered(self, objects: [Object], shapes: [Shape]) -> Bool {
  every object in objects {
    if object.is_on_screen(shapes) { @holds(object, shapes) }
  }
}

// `essential` are the drawn ids that count as essential.
proof fn groups_are_judged(
  planner: Planner,
  contest: Contest,
  groups: Groups,
  on_screen: IdSet,
  essential: IdSet,
  drawn: IdSet,
) {
  spec shown = contest.objects.filter(object => drawn.has(object.id))

  require are_valid(contest.objects, contest.shapes), contest.timing == planner.timing
  require planner.has_entered(contest.objects, contest.shapes)
  require groups.is_for(contest.objects, on_screen), planner.can_load(essential)
  require every id: Id {
    on_screen.has(id) == contest.is_on_screen(id)
      and essential.has(id) == (drawn.has(id) and contest.is_essential(contest.competitor(id)))
      and if drawn.has(id) { on_screen.has(id) }
  }

  require every group: Group {
    beside = if groups.essential.has(group) { IdSet {} } else { essential }
    contest.is_too_big(group)
      == (groups.named.has(group) and not planner.can_load(beside.union(groups.parts[group])))
  }

  claim contest.is_judged_by(shown)

  ids_name_objects(contest)
  prove shown.all_distinct(object => object.id)
  prove contest.essential_of(shown).all_distinct(object => object.id)
  prove every object in contest.objects {
    if essential.has(object.id) { contest.essential_of(shown).has(object) }
  }

  prove every group: Group {
    beside = if has_essential_part(contest.objects, group) {
      []
    } else {
      contest.essential_of(shown)
    }

    contest.is_too_big(group)
      == not has_room(beside + contest.parts(group), contest.shapes, contest.timing)
  } by {
    if groups.essential.has(group) {
      has_room_beside(planner, contest, group, groups, on_screen, IdSet {}, [])
    } else {
      prove every object in contest.essential_of(shown) { object.group != group } by {
        ordinary_groups_stay_ordinary(contest, object, group)
      }

      has_room_beside(
        planner,
        contest,
        group,
        groups,
        on_screen,
        essential,
        contest.essential_of(shown),
      )
      if not groups.named.has(group) {
        can_load_fewer(planner, essential.union(groups.parts[group]), essential)
      }
    }
  }
}

// A group's parts have room beside some other objects just if the planner can load them all.
proof fn has_room_beside(
  planner: Planner,
  contest: Contest,
  group: Group,
  groups: Groups,
  on_screen: IdSet,
  ids: IdSet,
  others: [Object],
) {
  spec set = ids.union(groups.parts[group])
  spec all = others + contest.parts(group)

  require are_valid(contest.objects, contest.shapes), contest.timing == planner.timing
  require planner.has_entered(contest.objects, contest.shapes)
  require every id: Id { on_screen.has(id) == contest.is_on_screen(id) }
  require groups.is_for(contest.objects, on_screen), others.all_distinct(object => object.id)
  require every object in others {
    contest.objects.has(object) and object.is_on_screen(contest.shapes) and object.group != group
  }

  require every id: Id {
    ids.has(id) == any object in others { object.id == id }
  }

  claim has_room(all, contest.shapes, contest.timing) == planner.can_load(set)

  prove contest.parts(group).all_distinct(object => object.id)
  prove every object in all { planner.holds(object, contest.shapes) and set.has(object.id) }

  if has_room(all, contest.shapes, planner.timing) {
    can_load_if_has_room(planner, set, all, contest.shapes)
  }

  if planner.can_load(set) { has_room_if_can_load(planner, set, all, contest.shapes) }
}

proof fn has_no_room(
  planner: Planner,
  loser: Id,
  shown: [Object],
  drawn: IdSet,
  contest: Contest,
  offers: Offers,
) {
  spec offered = contest.with_its_betters(contest.competitor(loser), shown, offers)

  require planner.is_crowded_out(loser, drawn, contest, offers), contest.timing == planner.timing
  require planner.has_entered(contest.objects, contest.shapes)
  require every object in shown { planner.holds(object, contest.shapes) }
  require every id: Id {
    if drawn.has(id) {
      any object in shown { object.id == id }
    }
  }

  claim not has_room(offered, contest.shapes, planner.timing)

  if has_room(offered, contest.shapes, planner.timing) {
    prove every set: IdSet { not planner.crowds_out(set, loser, drawn, contest, offers) } by {
      if planner.crowds_out(set, loser, drawn, contest, offers) {
        can_load_if_has_room(planner, set, offered, contest.shapes)
      }
    }
  }
}
