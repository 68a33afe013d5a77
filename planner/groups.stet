// Gathers a frame's objects into the groups that they name.
import ./ids { IdSet, max_objects }
import ./objects { Object, max_groups }

pub type GroupSet = IdSet

pub data Groups {
  named: GroupSet = GroupSet {},

  // For each group, its parts that are on the screen.
  parts: [IdSet; max_groups] = [IdSet {}; max_groups],

  // Those that have an essential part, which may be off the screen.
  essential: GroupSet = GroupSet {},
}

pub fn Groups.of(objects: [Object], on_screen: IdSet) -> Groups {
  var groups = Groups {}
  for object in objects {
    group = object.group else continue
    groups.named.add(group)
    if on_screen.has(object.id) { groups.parts[group].add(object.id) }
    if object.is_essential { groups.essential.add(group) }
  }

  groups
}

// Who competes for a place in a frame.
pub data Lineup {
  // The ids on the screen, by the kind that they count as.
  essential: IdSet,
  ordinary: IdSet,

  // For each of those, the ids that are drawn or left out together with it, including itself.
  together: [IdSet; max_objects],
}

// The parts of a group that's too big compete as if they had no group.
pub fn Lineup.of(objects: [Object], on_screen: IdSet, groups: Groups, too_big: GroupSet) -> Lineup {
  var essential = IdSet {}, together = [IdSet {}; max_objects]
  for object in objects {
    if not on_screen.has(object.id) { continue }

    if object.group is some(group) and not too_big.has(group) {
      together[object.id] = groups.parts[group]
      if groups.essential.has(group) { essential.add(object.id) }
    } else {
      together[object.id] = IdSet.of(object.id)
      if object.is_essential { essential.add(object.id) }
    }
  }

  Lineup { essential, ordinary: on_screen.without(essential), together }
}
