// Gathers a frame's objects into the groups that they name.
import ./contest { Contest, ids_name_objects }
import ./ids { Id, IdSet, max_objects }
import ./objects { Group, GroupSet, Object, are_valid, max_groups }

pub data Groups {
  named: GroupSet = GroupSet {},

  // For each group, its parts that are on the screen.
  parts: [IdSet; max_groups] = [IdSet {}; max_groups],

  // Those that have an essential part, which may be off the screen.
  essential: GroupSet = GroupSet {},
}

pub spec fn Groups.is_for(self, objects: [Object], on_screen: IdSet) -> Bool {
  every group: Group {
    @named.has(group) == (any object in objects { object.group == group })
      and @essential.has(group)
        == (any object in objects { object.group == group and object.is_essential })
      and every id: Id {
        @parts[group].has(id)
          == (on_screen.has(id)
            and any object in objects { object.id == id and object.group == group })
      }
  }
}

pub fn Groups.of(objects: [Object], on_screen: IdSet) -> Groups {
  claim never panics
  claim result.is_for(objects, on_screen)

  var groups = Groups {}
  for at, object in objects {
    invariant groups.is_for(objects[..at], on_screen)

    group = object.group else continue
    groups.named.add(group)
    if on_screen.has(object.id) { groups.parts[group].add(object.id) }
    if object.is_essential { groups.essential.add(group) }
  }

  groups
}

// Who competes for a place in a frame.
pub data Lineup {
  // The ids on the screen, by the kind that they count as.
  essential: IdSet,
  ordinary: IdSet,

  // For each of those, the ids that are drawn or left out together with it, including itself.
  together: [IdSet; max_objects],
}

pub spec fn Lineup.is_for(self, contest: Contest) -> Bool {
  every id: Id {
    is_essential = contest.is_essential(contest.competitor(id))
    @essential.has(id) == (contest.is_on_screen(id) and is_essential)
      and @ordinary.has(id) == (contest.is_on_screen(id) and not is_essential)
      and if contest.is_on_screen(id) { is_together_with(@together[id], id, contest) }
  }
}

pub spec fn is_together_with(ids: IdSet, id: Id, contest: Contest) -> Bool {
  every other: Id {
    ids.has(other)
      == (contest.is_on_screen(other) and contest.competitor(other) == contest.competitor(id))
  }
}

// The parts of a group that's too big compete as if they had no group.
pub fn Lineup.of(
  objects: [Object],
  on_screen: IdSet,
  groups: Groups,
  too_big: GroupSet,
  contest: ProofOnly<Contest>,
) -> Lineup {
  proved require contest.objects == objects and are_valid(objects, contest.shapes)
  proved require every id: Id { on_screen.has(id) == contest.is_on_screen(id) }
  proved require groups.is_for(objects, on_screen)
  proved require too_big == contest.too_big
  claim never panics
  claim result.is_for(contest)

  var essential = IdSet {}, together = [IdSet {}; max_objects]
  for at, object in objects {
    invariant every id: Id {
      is_done = on_screen.has(id) and any other in objects[..at] { other.id == id }
      essential.has(id) == (is_done and contest.is_essential(contest.competitor(id)))
        and if is_done { is_together_with(together[id], id, contest) }
    }

    if not on_screen.has(object.id) { continue }

    if object.group is some(group) and not too_big.has(group) {
      proof competes_as_group(contest, object, group, groups, on_screen)
      together[object.id] = groups.parts[group]
      if groups.essential.has(group) { essential.add(object.id) }
    } else {
      proof competes_alone(contest, object)
      together[object.id] = IdSet.of(object.id)
      if object.is_essential { essential.add(object.id) }
    }
  }

  Lineup { essential, ordinary: on_screen.without(essential), together }
}

proof fn competes_as_group(
  contest: Contest,
  object: Object,
  group: Group,
  groups: Groups,
  on_screen: IdSet,
) {
  require are_valid(contest.objects, contest.shapes), contest.objects.has(object)
  require every id: Id { on_screen.has(id) == contest.is_on_screen(id) }
  require groups.is_for(contest.objects, on_screen)
  require object.group == group, not contest.is_too_big(group)
  claim is_together_with(groups.parts[group], object.id, contest)
  claim groups.essential.has(group) == contest.is_essential(contest.competitor(object.id))

  ids_name_objects(contest)
}

proof fn competes_alone(contest: Contest, object: Object) {
  require are_valid(contest.objects, contest.shapes), contest.objects.has(object)
  require contest.is_on_screen(object.id), contest.competitor_of(object) is :object(_)
  claim is_together_with(IdSet.of(object.id), object.id, contest)
  claim object.is_essential == contest.is_essential(contest.competitor(object.id))
}
