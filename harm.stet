// What must never happen to a game. Each lemma here is one promise about every frame that the real
// `draw` accepts, as outcome.stet shows. The claims are worded without `outranks`, so that a
// mistake in that rule can't hide here too. The lines below each claim are only its proof.
part of sprites

// A group is never drawn with a part missing, unless the frame lists it as too big.
internal proof fn no_part_is_missing(frame: Outcome, missing: Object, part: Object, group: Group) {
  require frame.leaves_out(missing), frame.drawn().has(part)
  require missing.group == group, part.group == group
  claim frame.listed.has(group)

  ids_name_objects(frame.contest())
}

// An ordinary group is never left out just for the essential objects, unless it's listed.
internal proof fn essentials_hide_no_group(frame: Outcome, missing: Object, group: Group) {
  spec essential = essential_among(frame.drawn(), frame.objects, frame.listed)

  require frame.leaves_out(missing), missing.group == group
  require not has_essential_part(frame.objects, group), not frame.listed.has(group)

  claim has_room(essential + frame.contest().parts(group), frame.shapes, frame.timing)

  essential_are_as_listed(frame)
}

// Those that are marked essential, or are in a group that has an essential part and isn't listed.
spec fn essential_among(drawn: [Object], objects: [Object], listed: [Group]) -> [Object] {
  drawn.filter(
    object => object.is_essential
      or (object.group is some(group)
        and has_essential_part(objects, group)
        and not listed.has(group))
  )
}

// Nothing flickers if there's room for everything.
internal proof fn nothing_flickers_needlessly(frame: Outcome) {
  require has_room(frame.on_screen(), frame.shapes, frame.timing)
  claim frame.left_out == []

  if frame.left_out.first() is some(loser) { has_no_room_among(frame, loser, frame.on_screen()) }
}

// However many ordinary objects there are, no essential one flickers if those alone have room.
internal proof fn essentials_are_drawn(frame: Outcome, object: Object) {
  require has_room(frame.essential(), frame.shapes, frame.timing), frame.essential().has(object)
  claim not frame.left_out.has(object.id)

  counts_as_essential(frame)
  if frame.left_out.has(object.id) { has_no_room_among(frame, object.id, frame.essential()) }
}

spec fn Outcome.essential(self) -> [Object] {
  @on_screen().filter(object => is_tied_to_essential(object, @objects))
}

// It's marked essential, or has the group of an object that is.
spec fn is_tied_to_essential(object: Object, objects: [Object]) -> Bool {
  object.is_essential or any other in objects {
    other.is_essential and other.group is not none and other.group == object.group
  }
}

// However many others there are, a newcomer is drawn at once if there's room for just the objects
// that are new, essential or waiting, with the rest of their groups.
internal proof fn newcomers_are_drawn(frame: Outcome, id: Id) {
  require has_room(frame.urgent(), frame.shapes, frame.timing), not frame.was_on_screen.has(id)
  claim not frame.left_out.has(id)

  if frame.left_out.has(id) {
    betters_are_urgent(frame, id)
    has_no_room_among(frame, id, frame.urgent())
  }
}

spec fn Outcome.urgent(self) -> [Object] {
  @on_screen().filter(object => @is_tied_to_urgent(object))
}

// It, or a part of its group, is essential, or is on the screen and either new or waiting.
spec fn Outcome.is_tied_to_urgent(self, object: Object) -> Bool {
  any other in @objects {
    (other == object or (other.group is not none and other.group == object.group))
      and (other.is_essential
        or (other.is_on_screen(@shapes)
          and (@before.waits[other.id] > 0 or not @was_on_screen.has(other.id))))
  }
}

// Of two objects on the same lines that have no group, an essential one never loses to an ordinary
// one. If they're of one kind, neither loses to one that has been hidden for less time.
internal proof fn singles_lose_fairly(frame: Outcome, loser: Object, winner: Object) {
  require frame.leaves_out(loser), frame.drawn().has(winner)
  require are_level_singles(loser, winner, frame.shapes)
  claim if loser.is_essential == winner.is_essential {
    frame.before.waits[loser.id] <= frame.before.waits[winner.id]
  } else {
    winner.is_essential
  }

  is_single(loser, frame.contest(), frame.before)
  is_single(winner, frame.contest(), frame.before)
  winner_has_waited(frame, loser.id, winner.id)
}

spec fn are_level_singles(one: Object, other: Object, shapes: [Shape]) -> Bool {
  one.group is none and other.group is none and rows_of(one, shapes) == rows_of(other, shapes)
}

// The same goes for two groups on the same lines that aren't too big, where a group has been hidden
// for as long as the longest of its parts on the screen.
internal proof fn groups_lose_fairly(
  frame: Outcome,
  loser: Object,
  winner: Object,
  lost: Group,
  won: Group,
) {
  require frame.leaves_out(loser), frame.drawn().has(winner)
  require loser.group == lost, winner.group == won, are_level_groups(frame.contest(), lost, won)
  claim deserves_to_win(frame.contest(), won, lost, frame.before.waits)

  is_whole(loser, lost, frame.contest())
  is_whole(winner, won, frame.contest())
  waits_as_its_parts(loser, lost, frame.contest(), frame.before)
  waits_as_its_parts(winner, won, frame.contest(), frame.before)
  winner_has_waited(frame, loser.id, winner.id)
}

// Neither is too big, and their parts on the screen match in y and height.
spec fn are_level_groups(contest: Contest, one: Group, other: Group) -> Bool {
  not contest.is_too_big(one)
    and not contest.is_too_big(other)
    and is_permutation(
      contest.parts(one).map(part => rows_of(part, contest.shapes)),
      contest.parts(other).map(part => rows_of(part, contest.shapes)),
    )
}

spec fn deserves_to_win(contest: Contest, won: Group, lost: Group, waits: Waits) -> Bool {
  is_essential = has_essential_part(contest.objects, won)
  if is_essential != has_essential_part(contest.objects, lost) { return is_essential }
  any longest in contest.parts(won) {
    every part in contest.parts(lost) { waits[part.id] <= waits[longest.id] }
  }
}

// Of two objects on the same lines that have no group and are of one kind, a newcomer only loses to
// another newcomer, or to one that has been hidden longer.
internal proof fn new_singles_lose_fairly(frame: Outcome, loser: Object, winner: Object) {
  require frame.leaves_out(loser), frame.drawn().has(winner), not frame.was_on_screen.has(loser.id)
  require are_level_singles(loser, winner, frame.shapes), loser.is_essential == winner.is_essential
  claim not frame.was_on_screen.has(winner.id)
    or frame.before.waits[loser.id] < frame.before.waits[winner.id]

  is_single(loser, frame.contest(), frame.before)
  is_single(winner, frame.contest(), frame.before)
  winner_has_waited(frame, loser.id, winner.id)
}

// Likewise, of two groups on the same lines that are of one kind and aren't too big, one with a
// new part only loses to one that has a new part too, or has been hidden longer.
internal proof fn new_groups_lose_fairly(
  frame: Outcome,
  loser: Object,
  winner: Object,
  lost: Group,
  won: Group,
) {
  spec contest = frame.contest()
  spec waits = frame.before.waits

  require frame.leaves_out(loser), frame.drawn().has(winner), not frame.was_on_screen.has(loser.id)
  require loser.group == lost, winner.group == won, are_level_groups(contest, lost, won)
  require has_essential_part(frame.objects, lost) == has_essential_part(frame.objects, won)

  claim any first in contest.parts(won) {
    not frame.was_on_screen.has(first.id)
      or every part in contest.parts(lost) { waits[part.id] < waits[first.id] }
  }

  ids_name_objects(contest)
  is_whole(loser, lost, contest)
  is_whole(winner, won, contest)
  waits_as_its_parts(loser, lost, contest, frame.before)
  waits_as_its_parts(winner, won, contest, frame.before)
  winner_has_waited(frame, loser.id, winner.id)
}

// Nobody starves, however many newcomers there are. If nothing is essential and the vertical blank
// can load every slot, each frame that an object is left out of leaves it fewer rivals, and eight
// fewer if there are no groups. It starts with at most 63, so that can't happen 64 frames running,
// or eight without groups.
internal proof fn nobody_starves(frame: Outcome, loser: Id) {
  require all_have_a_chance(frame.objects, frame.timing), frame.left_out.has(loser)
  claim 0 <= rivals(loser, frame.after) <= rivals(loser, frame.before) - least_gain(frame.objects)

  passes_the_drawn(frame, loser)
  if frame.objects.first_where(object => object.id == loser) is some(object) {
    loses_to_one(frame, object)
    if frame.objects.all(other => other.group is none) { loses_to_eight(frame, object) }
  }
}

spec fn all_have_a_chance(objects: [Object], timing: Timing) -> Bool {
  timing.writes_on(0) >= hardware.registers_per_slot * slot_count
    and every object in objects { not object.is_essential }
}

// The number of other ids that have waited at least as long. The queue is sorted by wait, so they
// and this one are at its front.
spec fn rivals(id: Id, turns: Turns) -> Int {
  (turns.queue.find_where(other => turns.waits[other] < turns.waits[id]) else max_objects) - 1
}

spec fn least_gain(objects: [Object]) -> Int {
  if objects.all(object => object.group is none) { slot_count } else { 1 }
}
