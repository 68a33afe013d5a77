// Why the groups that are found too big, and the competitors that are left out, have no room on the
// real console.
part of choice

// `essential` are the drawn ids that count as essential.
proof fn groups_are_judged(
  entries: Entries,
  contest: Contest,
  cast: Cast,
  essential: IdSet,
  drawn: IdSet,
) {
  spec shown = with_ids(contest.objects, drawn)
  spec groups = cast.groups

  require cast.is_for(contest.objects, contest.shapes), contest.timing == entries.timing
  require entries.has_entered(contest.objects, contest.shapes)
  require entries.can_load(essential)
  require every id: Id {
    essential.has(id) == (drawn.has(id) and contest.is_essential(contest.competitor(id)))
      and if drawn.has(id) { contest.is_on_screen(id) }
  }

  require every group: Group {
    beside = if groups.essential.has(group) { IdSet {} } else { essential }
    contest.is_too_big(group)
      == (groups.named.has(group) and not entries.can_load(beside.union(groups.parts[group])))
  }

  claim contest.is_judged_by(shown)

  ids_name_objects(contest)
  prove shown.all_distinct(object => object.id)
  prove contest.essential_of(shown).all_distinct(object => object.id)
  prove every object in contest.objects {
    if essential.has(object.id) { contest.essential_of(shown).has(object) }
  }

  prove every group: Group {
    beside = if has_essential_part(contest.objects, group) {
      []
    } else {
      contest.essential_of(shown)
    }

    contest.is_too_big(group)
      == not has_room(beside + contest.parts(group), contest.shapes, contest.timing)
  } by {
    if groups.essential.has(group) {
      has_room_beside(entries, contest, group, cast, IdSet {}, [])
    } else {
      prove every object in contest.essential_of(shown) { object.group != group } by {
        ordinary_groups_stay_ordinary(contest, object, group)
      }

      has_room_beside(entries, contest, group, cast, essential, contest.essential_of(shown))
      if not groups.named.has(group) {
        can_load_fewer(entries, essential.union(groups.parts[group]), essential)
      }
    }
  }
}

// A group's parts have room beside some other objects just if the planner can load them all.
proof fn has_room_beside(
  entries: Entries,
  contest: Contest,
  group: Group,
  cast: Cast,
  ids: IdSet,
  others: [Object],
) {
  spec set = ids.union(cast.groups.parts[group])
  spec all = others + contest.parts(group)

  require cast.is_for(contest.objects, contest.shapes), contest.timing == entries.timing
  require entries.has_entered(contest.objects, contest.shapes)
  require others.all_distinct(object => object.id)
  require every object in others {
    contest.objects.has(object) and object.is_on_screen(contest.shapes) and object.group != group
  }

  require every id: Id {
    ids.has(id) == any object in others { object.id == id }
  }

  claim has_room(all, contest.shapes, contest.timing) == entries.can_load(set)

  prove contest.parts(group).all_distinct(object => object.id)
  prove every object in all { entries.holds(object, contest.shapes) and set.has(object.id) }

  if has_room(all, contest.shapes, entries.timing) {
    can_load_if_has_room(entries, set, all, contest.shapes)
  }

  if entries.can_load(set) { has_room_if_can_load(entries, set, all, contest.shapes) }
}

proof fn losers_have_no_room(entries: Entries, drawn: IdSet, contest: Contest, offers: Offers) {
  spec shown = with_ids(contest.objects, drawn)

  require are_valid(contest.objects, contest.shapes), contest.timing == entries.timing
  require entries.has_entered(contest.objects, contest.shapes)
  require every id: Id {
    if drawn.has(id) { contest.is_on_screen(id) }
  }

  claim every loser: Id {
    offered = contest.with_its_betters(contest.competitor(loser), shown, offers)
    if is_crowded_out(entries, loser, drawn, contest, offers) {
      not has_room(offered, contest.shapes, contest.timing)
    }
  } by {
    if is_crowded_out(entries, loser, drawn, contest, offers) {
      has_no_room(entries, loser, shown, drawn, contest, offers)
    }
  }
}

proof fn has_no_room(
  entries: Entries,
  loser: Id,
  shown: [Object],
  drawn: IdSet,
  contest: Contest,
  offers: Offers,
) {
  spec offered = contest.with_its_betters(contest.competitor(loser), shown, offers)

  require is_crowded_out(entries, loser, drawn, contest, offers), contest.timing == entries.timing
  require entries.has_entered(contest.objects, contest.shapes)
  require every object in shown { entries.holds(object, contest.shapes) }
  require every id: Id {
    if drawn.has(id) {
      any object in shown { object.id == id }
    }
  }

  claim not has_room(offered, contest.shapes, entries.timing)

  if has_room(offered, contest.shapes, entries.timing) {
    prove every set: IdSet { not crowds_out(entries, set, loser, drawn, contest, offers) } by {
      if crowds_out(entries, set, loser, drawn, contest, offers) {
        can_load_if_has_room(entries, set, offered, contest.shapes)
      }
    }
  }
}
