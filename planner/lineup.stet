// Works out who competes for a place in a frame, and in what order.
import ../console/shape { Shape }
import ./contest { Contest, ids_name_objects, is_together_with }
import ./groups { Groups }
import ./ids { Id, IdSet, max_objects }
import ./objects { Group, GroupSet, Object, are_valid }
import ./turns { Offers, Turns }

// What's known of a frame's objects before any group is judged.
pub data Cast { on_screen: IdSet, newcomers: IdSet, groups: Groups }

pub spec fn Cast.is_for(self, objects: [Object], shapes: [Shape]) -> Bool {
  are_valid(objects, shapes) and @groups.is_for(objects, @on_screen) and every id: Id {
    @on_screen.has(id)
        == (any object in objects { object.id == id and object.is_on_screen(shapes) })
      and if @newcomers.has(id) { @on_screen.has(id) }
  }
}

pub fn Cast.of(objects: [Object], on_screen: IdSet, was_on_screen: IdSet) -> Cast {
  newcomers = on_screen.without(was_on_screen)
  Cast { on_screen, newcomers, groups: Groups.of(objects, on_screen) }
}

pub type Lineup {
  pub readonly too_big: GroupSet,

  // The ids on the screen, by the kind that they count as.
  pub readonly essential: IdSet,
  pub readonly ordinary: IdSet,

  // For each of those, the ids that are drawn or left out together with it, including itself.
  pub readonly together: [IdSet; max_objects],
  pub readonly offers: Offers,

  // The same competitors, in the terms that claims use.
  pub readonly contest: ProofOnly<Contest>,
}
  claim @too_big == @contest.too_big
  claim every id: Id {
    is_essential = @contest.is_essential(@contest.competitor(id))
    @essential.has(id) == (@contest.is_on_screen(id) and is_essential)
      and @ordinary.has(id) == (@contest.is_on_screen(id) and not is_essential)
      and if @contest.is_on_screen(id) { is_together_with(@together[id], id, @contest) }
  }

// The parts of a group that's too big compete as if they had no group.
pub fn Lineup.of(
  objects: [Object],
  cast: Cast,
  too_big: GroupSet,
  turns: Turns,
  contest: ProofOnly<Contest>,
) -> Lineup {
  proved require contest.objects == objects and contest.too_big == too_big
  proved require cast.is_for(objects, contest.shapes)
  claim never panics
  claim result.contest == contest and contest.is_offered_by(result.offers, turns, cast.newcomers)

  var essential = IdSet {}, together = [IdSet {}; max_objects]
  for at, object in objects {
    invariant every id: Id {
      is_done = cast.on_screen.has(id) and any other in objects[..at] { other.id == id }
      essential.has(id) == (is_done and contest.is_essential(contest.competitor(id)))
        and if is_done { is_together_with(together[id], id, contest) }
    }

    if not cast.on_screen.has(object.id) { continue }

    if object.group is some(group) and not too_big.has(group) {
      proof competes_as_group(contest, object, group, cast)
      together[object.id] = cast.groups.parts[group]
      if cast.groups.essential.has(group) { essential.add(object.id) }
    } else {
      proof competes_alone(contest, object)
      together[object.id] = IdSet.of(object.id)
      if object.is_essential { essential.add(object.id) }
    }
  }

  ordinary = cast.on_screen.without(essential)
  offers = turns.offers(cast.newcomers, together)
  prove every id: Id {
    if cast.newcomers.has(id) {
      turns.longest_wait(together[id]) == contest.wait(contest.competitor(id), turns)
    }
  } by {
    if cast.newcomers.has(id) { waits_together(together[id], id, contest, turns) }
  }

  Lineup { too_big, essential, ordinary, together, offers, contest }
}

// Counts some more groups as too big. That can change the order too, since a new part of one no
// longer borrows its group's wait.
pub fn Lineup.break_up(edit self, groups: GroupSet, objects: [Object], cast: Cast, turns: Turns) {
  proved require @contest.objects == objects and cast.is_for(objects, @contest.shapes)
  proved require @contest.is_offered_by(@offers, turns, cast.newcomers)
  claim never panics
  claim @contest == Contest { ..old @contest, too_big: (old @too_big).union(groups) }
  claim @contest.is_offered_by(@offers, turns, cast.newcomers)

  if groups.bits == 0 { return }
  too_big = @too_big.union(groups)
  self = Lineup.of(objects, cast, too_big, turns, proof_only(Contest { ..@contest, too_big }))
}

proof fn competes_as_group(contest: Contest, object: Object, group: Group, cast: Cast) {
  require cast.is_for(contest.objects, contest.shapes), contest.objects.has(object)
  require object.group == group, not contest.is_too_big(group)
  claim is_together_with(cast.groups.parts[group], object.id, contest)
  claim cast.groups.essential.has(group) == contest.is_essential(contest.competitor(object.id))

  ids_name_objects(contest)
}

proof fn competes_alone(contest: Contest, object: Object) {
  require are_valid(contest.objects, contest.shapes), contest.objects.has(object)
  require contest.is_on_screen(object.id), contest.competitor_of(object) is :object(_)
  claim is_together_with(IdSet.of(object.id), object.id, contest)
  claim object.is_essential == contest.is_essential(contest.competitor(object.id))
}

proof fn waits_together(ids: IdSet, id: Id, contest: Contest, turns: Turns) {
  require is_together_with(ids, id, contest)
  claim turns.longest_wait(ids) == contest.wait(contest.competitor(id), turns)
}
