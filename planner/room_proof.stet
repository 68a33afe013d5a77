// Why the bookings refuse just what has no room on the real console.
part of planner

// `essential` are the drawn ids that count as essential.
proof fn groups_are_judged(
  planner: Planner,
  contest: Contest,
  groups: Groups,
  on_screen: IdSet,
  essential: IdSet,
  drawn: IdSet,
) {
  spec shown = contest.objects.filter(object => drawn.has(object.id))

  require are_valid(contest.objects, contest.shapes), contest.timing == planner.entries.timing
  require planner.entries.has_entered(contest.objects, contest.shapes)
  require groups.is_for(contest.objects, on_screen), planner.entries.can_load(essential)
  require every id: Id {
    on_screen.has(id) == contest.is_on_screen(id)
      and essential.has(id) == (drawn.has(id) and contest.is_essential(contest.competitor(id)))
      and if drawn.has(id) { on_screen.has(id) }
  }

  require every group: Group {
    beside = if groups.essential.has(group) { IdSet {} } else { essential }
    contest.is_too_big(group)
      == (groups.named.has(group)
        and not planner.entries.can_load(beside.union(groups.parts[group])))
  }

  claim contest.is_judged_by(shown)

  ids_name_objects(contest)
  prove shown.all_distinct(object => object.id)
  prove contest.essential_of(shown).all_distinct(object => object.id)
  prove every object in contest.objects {
    if essential.has(object.id) { contest.essential_of(shown).has(object) }
  }

  prove every group: Group {
    beside = if has_essential_part(contest.objects, group) {
      []
    } else {
      contest.essential_of(shown)
    }

    contest.is_too_big(group)
      == not has_room(beside + contest.parts(group), contest.shapes, contest.timing)
  } by {
    if groups.essential.has(group) {
      has_room_beside(planner, contest, group, groups, on_screen, IdSet {}, [])
    } else {
      prove every object in contest.essential_of(shown) { object.group != group } by {
        ordinary_groups_stay_ordinary(contest, object, group)
      }

      has_room_beside(
        planner,
        contest,
        group,
        groups,
        on_screen,
        essential,
        contest.essential_of(shown),
      )
      if not groups.named.has(group) {
        can_load_fewer(planner.entries, essential.union(groups.parts[group]), essential)
      }
    }
  }
}

// A group's parts have room beside some other objects just if the planner can load them all.
proof fn has_room_beside(
  planner: Planner,
  contest: Contest,
  group: Group,
  groups: Groups,
  on_screen: IdSet,
  ids: IdSet,
  others: [Object],
) {
  spec set = ids.union(groups.parts[group])
  spec all = others + contest.parts(group)

  require are_valid(contest.objects, contest.shapes), contest.timing == planner.entries.timing
  require planner.entries.has_entered(contest.objects, contest.shapes)
  require every id: Id { on_screen.has(id) == contest.is_on_screen(id) }
  require groups.is_for(contest.objects, on_screen), others.all_distinct(object => object.id)
  require every object in others {
    contest.objects.has(object) and object.is_on_screen(contest.shapes) and object.group != group
  }

  require every id: Id {
    ids.has(id) == any object in others { object.id == id }
  }

  claim has_room(all, contest.shapes, contest.timing) == planner.entries.can_load(set)

  prove contest.parts(group).all_distinct(object => object.id)
  prove every object in all {
    planner.entries.holds(object, contest.shapes) and set.has(object.id)
  }

  if has_room(all, contest.shapes, planner.entries.timing) {
    can_load_if_has_room(planner.entries, set, all, contest.shapes)
  }

  if planner.entries.can_load(set) {
    has_room_if_can_load(planner.entries, set, all, contest.shapes)
  }
}

proof fn has_no_room(
  planner: Planner,
  loser: Id,
  shown: [Object],
  drawn: IdSet,
  contest: Contest,
  offers: Offers,
) {
  spec offered = contest.with_its_betters(contest.competitor(loser), shown, offers)

  require planner.is_crowded_out(loser, drawn, contest, offers),
    contest.timing == planner.entries.timing
  require planner.entries.has_entered(contest.objects, contest.shapes)
  require every object in shown { planner.entries.holds(object, contest.shapes) }
  require every id: Id {
    if drawn.has(id) {
      any object in shown { object.id == id }
    }
  }

  claim not has_room(offered, contest.shapes, planner.entries.timing)

  if has_room(offered, contest.shapes, planner.entries.timing) {
    prove every set: IdSet { not planner.crowds_out(set, loser, drawn, contest, offers) } by {
      if planner.crowds_out(set, loser, drawn, contest, offers) {
        can_load_if_has_room(planner.entries, set, offered, contest.shapes)
      }
    }
  }
}
