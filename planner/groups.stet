// Gathers a frame's objects into the groups that they name.
import ./ids { Id, IdSet }
import ./objects { Group, GroupSet, Object, max_groups }

pub data Groups {
  named: GroupSet = GroupSet {},

  // For each group, its parts that are on the screen.
  parts: [IdSet; max_groups] = [IdSet {}; max_groups],

  // Those that have an essential part, which may be off the screen.
  essential: GroupSet = GroupSet {},
}

pub spec fn Groups.is_for(self, objects: [Object], on_screen: IdSet) -> Bool {
  every group: Group {
    @named.has(group) == (any object in objects { object.group == group })
      and @essential.has(group)
        == (any object in objects { object.group == group and object.is_essential })
      and every id: Id {
        @parts[group].has(id)
          == (on_screen.has(id)
            and any object in objects { object.id == id and object.group == group })
      }
  }
}

pub fn Groups.of(objects: [Object], on_screen: IdSet) -> Groups {
  claim never panics
  claim result.is_for(objects, on_screen)

  var groups = Groups {}
  for at, object in objects {
    invariant groups.is_for(objects[..at], on_screen)

    group = object.group else continue
    groups.named.add(group)
    if on_screen.has(object.id) { groups.parts[group].add(object.id) }
    if object.is_essential { groups.essential.add(group) }
  }

  groups
}

pub fn Groups.ordinary(self) -> GroupSet { @named.without(@essential) }
