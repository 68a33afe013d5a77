// What must never happen to a game. Each lemma here is one promise about every frame that the real
// `draw` accepts, as outcome.stet shows. The claims are worded without `outranks`, so that a
// mistake in that rule can't hide here too. The lines below each claim are only its proof.
part of sprites

// A group is never drawn with a part missing, unless the frame lists it as too big.
internal proof fn no_part_is_missing(frame: Outcome, missing: Object, part: Object, group: Group) {
  require frame.leaves_out(missing), frame.drawn().has(part)
  require missing.group == group, part.group == group
  claim frame.listed.has(group)

  ids_name_objects(frame.contest())
}

// An ordinary group is never left out just for the essential objects, unless it's listed.
internal proof fn essentials_hide_no_group(frame: Outcome, missing: Object, group: Group) {
  spec essential = essential_among(frame.drawn(), frame.objects, frame.listed)

  require frame.leaves_out(missing), missing.group == group
  require not has_essential_part(frame.objects, group), not frame.listed.has(group)

  claim has_room(essential + frame.contest().parts(group), frame.shapes, frame.timing)

  essential_are_as_listed(frame.contest(), frame.left_out, frame.listed)
}

// Those that are marked essential, or are in a group that has an essential part and isn't listed.
spec fn essential_among(drawn: [Object], objects: [Object], listed: [Group]) -> [Object] {
  drawn.filter(
    object => object.is_essential
      or (object.group is some(group)
        and has_essential_part(objects, group)
        and not listed.has(group))
  )
}

// Nothing flickers if there's room for everything.
internal proof fn nothing_flickers_needlessly(frame: Outcome) {
  require has_room(frame.on_screen(), frame.shapes, frame.timing)
  claim frame.left_out == []

  if frame.left_out.first() is some(loser) {
    is_among(loser, frame.on_screen(), frame.contest(), frame.left_out, frame.offers)
  }
}

spec fn Outcome.on_screen(self) -> [Object] {
  @objects.filter(object => object.is_on_screen(@shapes))
}

// However many ordinary objects there are, no essential one flickers if those alone have room.
internal proof fn essentials_are_drawn(frame: Outcome, object: Object) {
  require has_room(frame.essential(), frame.shapes, frame.timing), frame.essential().has(object)
  claim not frame.left_out.has(object.id)

  essential_are_drawn(frame.contest(), frame.left_out, frame.offers)
}

spec fn Outcome.essential(self) -> [Object] {
  @on_screen().filter(object => is_tied_to_essential(object, @objects))
}

// It's marked essential, or has the group of an object that is.
spec fn is_tied_to_essential(object: Object, objects: [Object]) -> Bool {
  object.is_essential or any other in objects {
    other.is_essential and other.group is not none and other.group == object.group
  }
}

// However many others there are, a newcomer is drawn at once if there's room for just the objects
// that are new, essential or waiting, with the rest of their groups.
internal proof fn newcomers_are_drawn(frame: Outcome, id: Id) {
  require has_room(frame.urgent(), frame.shapes, frame.timing), not frame.was_on_screen.has(id)
  claim not frame.left_out.has(id)

  if frame.left_out.has(id) {
    newcomer_has_no_room(
      id,
      frame.contest(),
      frame.left_out,
      frame.offers,
      frame.before,
      frame.newcomers,
      frame.was_on_screen,
    )
  }
}

spec fn urgent_of(
  objects: [Object],
  shapes: [Shape],
  waits: Waits,
  was_on_screen: IdSet,
) -> [Object] {
  objects
    .filter(object => object.is_on_screen(shapes))
    .filter(object => is_tied_to_urgent(object, objects, shapes, waits, was_on_screen))
}

spec fn Outcome.urgent(self) -> [Object] {
  urgent_of(@objects, @shapes, @before.waits, @was_on_screen)
}

// It, or a part of its group, is essential, or is on the screen and either new or waiting.
spec fn is_tied_to_urgent(
  object: Object,
  objects: [Object],
  shapes: [Shape],
  waits: Waits,
  was_on_screen: IdSet,
) -> Bool {
  any other in objects {
    (other == object or (other.group is not none and other.group == object.group))
      and (other.is_essential
        or (other.is_on_screen(shapes)
          and (waits[other.id] > 0 or not was_on_screen.has(other.id))))
  }
}

// Of two objects on the same lines that have no group, an essential one never loses to an ordinary
// one. If they're of one kind, neither loses to one that has been hidden for less time.
internal proof fn singles_lose_fairly(frame: Outcome, loser: Object, winner: Object) {
  require frame.leaves_out(loser), frame.drawn().has(winner)
  require are_level_singles(loser, winner, frame.shapes)
  claim if loser.is_essential == winner.is_essential {
    frame.before.waits[loser.id] <= frame.before.waits[winner.id]
  } else {
    winner.is_essential
  }

  single_loses_fairly(
    loser,
    winner,
    frame.contest(),
    frame.left_out,
    frame.offers,
    frame.before,
    frame.newcomers,
  )
}

spec fn are_level_singles(one: Object, other: Object, shapes: [Shape]) -> Bool {
  one.group is none and other.group is none and rows_of(one, shapes) == rows_of(other, shapes)
}

// The same goes for two groups on the same lines that aren't too big, where a group has been hidden
// for as long as the longest of its parts on the screen.
internal proof fn groups_lose_fairly(
  frame: Outcome,
  loser: Object,
  winner: Object,
  lost: Group,
  won: Group,
) {
  require frame.leaves_out(loser), frame.drawn().has(winner)
  require loser.group == lost, winner.group == won, are_level_groups(frame.contest(), lost, won)
  claim deserves_to_win(frame.contest(), won, lost, frame.before.waits)

  group_loses_fairly(
    loser,
    winner,
    lost,
    won,
    frame.contest(),
    frame.left_out,
    frame.offers,
    frame.before,
    frame.newcomers,
  )
}

// Neither is too big, and their parts on the screen match in y and height.
spec fn are_level_groups(contest: Contest, one: Group, other: Group) -> Bool {
  not contest.is_too_big(one)
    and not contest.is_too_big(other)
    and is_permutation(
      contest.parts(one).map(part => rows_of(part, contest.shapes)),
      contest.parts(other).map(part => rows_of(part, contest.shapes)),
    )
}

spec fn deserves_to_win(contest: Contest, won: Group, lost: Group, waits: Waits) -> Bool {
  is_essential = has_essential_part(contest.objects, won)
  if is_essential != has_essential_part(contest.objects, lost) { return is_essential }
  any longest in contest.parts(won) {
    every part in contest.parts(lost) { waits[part.id] <= waits[longest.id] }
  }
}

// Of two such objects or groups that are of one kind, a newcomer only loses to another newcomer, or
// to one that has been hidden longer.
internal proof fn newcomers_lose_fairly(frame: Outcome, loser: Object, winner: Object) {
  require frame.leaves_out(loser), frame.drawn().has(winner), not frame.was_on_screen.has(loser.id)
  claim has_a_head_start(loser, winner, frame.contest(), frame.before.waits, frame.was_on_screen)

  newcomer_loses_fairly(
    loser,
    winner,
    frame.contest(),
    frame.left_out,
    frame.offers,
    frame.before,
    frame.newcomers,
    frame.was_on_screen,
  )
}

// If the winner is the newcomer's equal, it's new too or has waited longer.
spec fn has_a_head_start(
  newcomer: Object,
  winner: Object,
  contest: Contest,
  waits: Waits,
  was_on_screen: IdSet,
) -> Bool {
  if are_level_singles(newcomer, winner, contest.shapes)
      and newcomer.is_essential == winner.is_essential {
    return not was_on_screen.has(winner.id) or waits[newcomer.id] < waits[winner.id]
  }

  if newcomer.group is some(lost)
      and winner.group is some(won)
      and are_level_groups(contest, lost, won)
      and has_essential_part(contest.objects, lost) == has_essential_part(contest.objects, won) {
    return any first in contest.parts(won) {
      not was_on_screen.has(first.id)
        or every part in contest.parts(lost) { waits[part.id] < waits[first.id] }
    }
  }

  true
}

// Nobody starves, however many newcomers there are. If nothing is essential and the vertical blank
// can load every slot, each frame that an object is left out of leaves it fewer rivals, and eight
// fewer if there are no groups. It starts with at most 63, so that can't happen 64 frames running,
// or eight without groups.
internal proof fn nobody_starves(frame: Outcome, loser: Id) {
  require all_have_a_chance(frame.objects, frame.timing), frame.left_out.has(loser)
  claim 0 <= rivals(loser, frame.after) <= rivals(loser, frame.before) - least_gain(frame.objects)

  sheds_rivals(
    loser,
    frame.contest(),
    frame.left_out,
    frame.offers,
    frame.before,
    frame.after,
    frame.newcomers,
  )
}

spec fn all_have_a_chance(objects: [Object], timing: Timing) -> Bool {
  timing.writes_on(0) >= hardware.registers_per_slot * slot_count
    and every object in objects { not object.is_essential }
}

// The number of other ids that have waited at least as long. The queue is sorted by wait, so they
// and this one are at its front.
spec fn rivals(id: Id, turns: Turns) -> Int {
  (turns.queue.find_where(other => turns.waits[other] < turns.waits[id]) else max_objects) - 1
}

spec fn least_gain(objects: [Object]) -> Int {
  if objects.all(object => object.group is none) { slot_count } else { 1 }
}
