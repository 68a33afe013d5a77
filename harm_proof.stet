// Why the claims on `Multiplexer.advance` rule out each harm in harm.stet.
part of sprites

// What's known of who was left out of a frame.
spec fn is_outcome(contest: Contest, left_out: [Id], offers: Offers) -> Bool {
  drawn = drawn_of(contest.objects, contest.shapes, left_out)
  are_valid(contest.objects, contest.shapes)
    and (every id in left_out { contest.is_on_screen(id) })
    and contest.is_judged_by(drawn)
    and contest.splits_nobody(left_out)
    and contest.has_no_room_for(left_out, drawn, offers)
    and has_room(drawn, contest.shapes, contest.timing)
}

// A game can tell from the frame's list which of the drawn objects counted as essential.
proof fn essential_are_as_listed(contest: Contest, left_out: [Id], listed: [Group]) {
  spec drawn = drawn_of(contest.objects, contest.shapes, left_out)

  require are_valid(contest.objects, contest.shapes), contest.is_list_of_too_big(listed)

  claim essential_among(drawn, contest.objects, listed) == contest.essential_of(drawn)

  ids_name_objects(contest)
  filter_same(
    drawn,
    object => contest.is_essential(contest.competitor(object.id)),
    object => object.is_essential
      or (object.group is some(group)
        and has_essential_part(contest.objects, group)
        and not listed.has(group)),
  )
}

proof fn fewer_have_room(fewer: [Object], all: [Object], shapes: [Shape], timing: Timing) {
  require has_room(all, shapes, timing), fewer.all_distinct(object => object)
  require every object in fewer { all.has(object) }
  claim has_room(fewer, shapes, timing)

  prove every end in 0..=screen_height {
    every first in 0..=end {
      count_in_band(fewer, shapes, first, end) <= count_in_band(all, shapes, first, end)
    }
  } by {
    count_of_some(fewer, all, object => object.top() < end and object.bottom(shapes) >= first)
  }
}

proof fn none_is_offered_twice(
  one: Competitor,
  other: Competitor,
  contest: Contest,
  left_out: [Id],
  offers: Offers,
) {
  spec drawn = drawn_of(contest.objects, contest.shapes, left_out)

  require are_valid(contest.objects, contest.shapes), not contest.outranks(other, one, offers)

  claim (contest.betters(one, drawn, offers) + contest.members(other)).all_distinct(
    object => object
  )

  prove drawn.all_distinct(object => object)
  prove contest.betters(one, drawn, offers).all_distinct(object => object)
}

// There's no room for any list that has a loser's competitor and all that outrank it.
proof fn is_among(loser: Id, all: [Object], contest: Contest, left_out: [Id], offers: Offers) {
  spec competitor = contest.competitor(loser)
  spec drawn = drawn_of(contest.objects, contest.shapes, left_out)
  spec offered = contest.with_its_betters(competitor, drawn, offers)

  require is_outcome(contest, left_out, offers), left_out.has(loser)
  require every object in contest.objects {
    if object.is_on_screen(contest.shapes)
        and (contest.competitor(object.id) == competitor
          or contest.outranks(contest.competitor(object.id), competitor, offers)) {
      all.has(object)
    }
  }

  claim not has_room(all, contest.shapes, contest.timing)

  none_is_offered_twice(competitor, competitor, contest, left_out, offers)
  if has_room(all, contest.shapes, contest.timing) {
    fewer_have_room(offered, all, contest.shapes, contest.timing)
  }
}

// If they have room, none of their groups is too big, so they're just the essential competitors.
proof fn essential_are_drawn(contest: Contest, left_out: [Id], offers: Offers) {
  spec on_screen = contest.objects.filter(object => object.is_on_screen(contest.shapes))
  spec essential = on_screen.filter(object => is_tied_to_essential(object, contest.objects))

  require is_outcome(contest, left_out, offers), has_room(essential, contest.shapes, contest.timing)

  claim every object in essential { not left_out.has(object.id) }

  prove every object in contest.objects {
    contest.is_essential(contest.competitor(object.id))
      == is_tied_to_essential(object, contest.objects)
  } by {
    counts_as_essential(object, contest, drawn_of(contest.objects, contest.shapes, left_out))
  }

  prove every object in essential { not left_out.has(object.id) } by {
    if left_out.has(object.id) { is_among(object.id, essential, contest, left_out, offers) }
  }
}

proof fn counts_as_essential(object: Object, contest: Contest, drawn: [Object]) {
  spec on_screen = contest.objects.filter(other => other.is_on_screen(contest.shapes))
  spec essential = on_screen.filter(other => is_tied_to_essential(other, contest.objects))

  require are_valid(contest.objects, contest.shapes), contest.objects.has(object)
  require contest.is_judged_by(drawn), has_room(essential, contest.shapes, contest.timing)

  claim contest.is_essential(contest.competitor(object.id))
    == is_tied_to_essential(object, contest.objects)

  ids_name_objects(contest)
  if object.group is some(group) and is_tied_to_essential(object, contest.objects) {
    prove every part in contest.parts(group) { essential.has(part) }
    fewer_have_room(contest.parts(group), essential, contest.shapes, contest.timing)
  }
}

// A loser could have had the place of a winner on the same lines that isn't one of its betters.
proof fn could_swap(loser: Id, winner: Id, contest: Contest, left_out: [Id], offers: Offers) {
  spec lost = contest.competitor(loser)
  spec won = contest.competitor(winner)

  require is_outcome(contest, left_out, offers), are_level(contest, lost, won)
  require left_out.has(loser), contest.is_on_screen(winner), not left_out.has(winner)

  claim contest.outranks(won, lost, offers)

  if not contest.outranks(won, lost, offers) {
    drawn = drawn_of(contest.objects, contest.shapes, left_out)
    betters = contest.betters(lost, drawn, offers)
    none_is_offered_twice(lost, won, contest, left_out, offers)
    fewer_have_room(betters + contest.members(won), drawn, contest.shapes, contest.timing)
    level_have_room(
      betters,
      contest.members(lost),
      contest.members(won),
      contest.shapes,
      contest.timing,
    )
  }
}

// In each band, some objects count just where others on the same lines did.
proof fn level_have_room(
  rest: [Object],
  objects: [Object],
  others: [Object],
  shapes: [Shape],
  timing: Timing,
) {
  spec rows = objects.map(object => rows_of(object, shapes))
  spec other_rows = others.map(object => rows_of(object, shapes))

  require has_room(rest + others, shapes, timing), is_permutation(rows, other_rows)

  claim has_room(rest + objects, shapes, timing)

  prove every end in 0..=screen_height {
    every first in 0..=end {
      count_in_band(rest + objects, shapes, first, end)
        == count_in_band(rest + others, shapes, first, end)
    }
  } by {
    prove count_in_band(objects, shapes, first, end)
      == rows.count(lines => max(lines.y, 0) < end and lines.bottom >= first)

    // The others are counted in the same way, and have the same rows.
    prove count_in_band(others, shapes, first, end)
      == other_rows.count(lines => max(lines.y, 0) < end and lines.bottom >= first)
  }
}

// An object that has no group competes by itself, with its own kind and wait.
proof fn is_single(object: Object, contest: Contest, turns: Turns) {
  spec competitor = contest.competitor(object.id)

  require are_valid(contest.objects, contest.shapes), contest.objects.has(object)
  require object.is_on_screen(contest.shapes), contest.competitor_of(object) is :object(_)

  claim contest.members(competitor) == [object]
  claim contest.is_essential(competitor) == object.is_essential
  claim contest.wait(competitor, turns) == turns.waits[object.id]

  has_the_longest_wait(contest, turns, object.id)
  members = contest.members(competitor)
  prove members.has(object) and members.all(other => other == object)
  pigeonhole(members, other => other, [object])
}

proof fn single_loses_fairly(
  loser: Object,
  winner: Object,
  contest: Contest,
  left_out: [Id],
  offers: Offers,
  turns: Turns,
  newcomers: IdSet,
) {
  require is_outcome(contest, left_out, offers), contest.is_offered_by(offers, turns, newcomers)
  require are_level_singles(loser, winner, contest.shapes)
  require contest.objects.has(loser), left_out.has(loser.id)
  require drawn_of(contest.objects, contest.shapes, left_out).has(winner)

  claim if loser.is_essential == winner.is_essential {
    turns.waits[loser.id] <= turns.waits[winner.id]
  } else {
    winner.is_essential
  }

  is_single(loser, contest, turns)
  is_single(winner, contest, turns)
  could_swap(loser.id, winner.id, contest, left_out, offers)
  if loser.is_essential == winner.is_essential {
    is_offered_first(contest, offers, turns, newcomers, winner.id, loser.id)
  }
}

// A group that isn't too big competes as its parts on the screen.
proof fn is_whole(part: Object, group: Group, contest: Contest) {
  require are_valid(contest.objects, contest.shapes), contest.objects.has(part)
  require part.group == group, not contest.is_too_big(group)

  claim contest.competitor(part.id) == :group(group)
  claim contest.members(:group(group)) == contest.parts(group)
  claim contest.is_essential(:group(group)) == has_essential_part(contest.objects, group)

  filter_same(
    contest.objects,
    object => object.is_on_screen(contest.shapes)
      and contest.competitor(object.id) == :group(group),
    object => object.group == group and object.is_on_screen(contest.shapes),
  )
}

proof fn group_loses_fairly(
  loser: Object,
  winner: Object,
  lost: Group,
  won: Group,
  contest: Contest,
  left_out: [Id],
  offers: Offers,
  turns: Turns,
  newcomers: IdSet,
) {
  require is_outcome(contest, left_out, offers), contest.is_offered_by(offers, turns, newcomers)
  require are_level_groups(contest, lost, won)
  require contest.objects.has(loser), left_out.has(loser.id), loser.group == lost
  require drawn_of(contest.objects, contest.shapes, left_out).has(winner), winner.group == won

  claim deserves_to_win(contest, won, lost, turns.waits)

  is_whole(loser, lost, contest)
  is_whole(winner, won, contest)
  could_swap(loser.id, winner.id, contest, left_out, offers)
  if has_essential_part(contest.objects, won) == has_essential_part(contest.objects, lost) {
    is_offered_first(contest, offers, turns, newcomers, winner.id, loser.id)
    waits_as_its_parts(winner, won, contest, turns)
    waits_as_its_parts(loser, lost, contest, turns)
  }
}

proof fn waits_as_its_parts(part: Object, group: Group, contest: Contest, turns: Turns) {
  spec wait = contest.wait(:group(group), turns)

  require are_valid(contest.objects, contest.shapes), contest.objects.has(part)
  require contest.is_on_screen(part.id), part.group == group, not contest.is_too_big(group)

  claim any longest in contest.parts(group) { turns.waits[longest.id] == wait }
  claim every other in contest.parts(group) { turns.waits[other.id] <= wait }

  has_the_longest_wait(contest, turns, part.id)
  prove every other in contest.parts(group) { turns.waits[other.id] <= wait } by {
    has_the_longest_wait(contest, turns, other.id)
  }
}

proof fn newcomer_loses_fairly(
  loser: Object,
  winner: Object,
  contest: Contest,
  left_out: [Id],
  offers: Offers,
  turns: Turns,
  newcomers: IdSet,
  was_on_screen: IdSet,
) {
  require is_outcome(contest, left_out, offers), contest.is_offered_by(offers, turns, newcomers)
  require are_the_newcomers(newcomers, contest, was_on_screen)
  require contest.objects.has(loser), left_out.has(loser.id), newcomers.has(loser.id)
  require drawn_of(contest.objects, contest.shapes, left_out).has(winner)

  claim has_a_head_start(loser, winner, contest, turns.waits, was_on_screen)

  ids_name_objects(contest)
  if are_level_singles(loser, winner, contest.shapes)
      and loser.is_essential == winner.is_essential {
    is_single(loser, contest, turns)
    is_single(winner, contest, turns)
    could_swap(loser.id, winner.id, contest, left_out, offers)
    is_offered_first(contest, offers, turns, newcomers, winner.id, loser.id)
  }

  if loser.group is some(lost)
      and winner.group is some(won)
      and are_level_groups(contest, lost, won)
      and has_essential_part(contest.objects, lost) == has_essential_part(contest.objects, won) {
    is_whole(loser, lost, contest)
    is_whole(winner, won, contest)

    // The winner was offered its place first, or the loser could have had it.
    could_swap(loser.id, winner.id, contest, left_out, offers)
    is_offered_first(contest, offers, turns, newcomers, winner.id, loser.id)
    waits_as_its_parts(winner, won, contest, turns)
    waits_as_its_parts(loser, lost, contest, turns)
  }
}

// Whatever outranks a newcomer is essential, new or waiting.
proof fn newcomer_has_no_room(
  loser: Id,
  contest: Contest,
  left_out: [Id],
  offers: Offers,
  turns: Turns,
  newcomers: IdSet,
  was_on_screen: IdSet,
) {
  spec competitor = contest.competitor(loser)
  spec on_screen = contest.objects.filter(object => object.is_on_screen(contest.shapes))
  spec urgent = urgent_of(contest.objects, contest.shapes, turns.waits, was_on_screen)

  require is_outcome(contest, left_out, offers), contest.is_offered_by(offers, turns, newcomers)
  require are_the_newcomers(newcomers, contest, was_on_screen)
  require left_out.has(loser), newcomers.has(loser)

  claim not has_room(urgent, contest.shapes, contest.timing)

  prove every object in on_screen {
    if contest.competitor(object.id) == competitor
        or contest.outranks(contest.competitor(object.id), competitor, offers) {
      is_tied_to_urgent(object, contest.objects, contest.shapes, turns.waits, was_on_screen)
    }
  } by {
    if contest.turn(contest.competitor(object.id), offers.queue)
        < contest.turn(competitor, offers.queue) {
      is_offered_first(contest, offers, turns, newcomers, object.id, loser)
    }

    counts_as_urgent(object, contest, turns, newcomers, was_on_screen)
  }

  is_among(loser, urgent, contest, left_out, offers)
}

proof fn counts_as_urgent(
  object: Object,
  contest: Contest,
  turns: Turns,
  newcomers: IdSet,
  was_on_screen: IdSet,
) {
  spec competitor = contest.competitor(object.id)

  require are_valid(contest.objects, contest.shapes), contest.objects.has(object)
  require object.is_on_screen(contest.shapes), are_the_newcomers(newcomers, contest, was_on_screen)

  claim if contest.is_essential(competitor)
      or contest.has_newcomer(competitor, newcomers)
      or contest.wait(competitor, turns) > 0 {
    is_tied_to_urgent(object, contest.objects, contest.shapes, turns.waits, was_on_screen)
  }

  ids_name_objects(contest)
  has_the_longest_wait(contest, turns, object.id)
}

proof fn eight_have_room(objects: [Object], shapes: [Shape], timing: Timing) {
  require objects.size <= slot_count,
    timing.writes_on(0) >= hardware.registers_per_slot * slot_count
  claim has_room(objects, shapes, timing)
}

// The drawn objects that had waited at least as long as an id.
spec fn drawn_rivals(id: Id, drawn: [Object], turns: Turns) -> [Object] {
  drawn.filter(other => turns.waits[other.id] >= turns.waits[id])
}

proof fn sheds_rivals(
  loser: Id,
  contest: Contest,
  left_out: [Id],
  offers: Offers,
  before: Turns,
  after: Turns,
  newcomers: IdSet,
) {
  spec drawn = drawn_of(contest.objects, contest.shapes, left_out)

  require is_outcome(contest, left_out, offers), contest.is_offered_by(offers, before, newcomers)
  require all_have_a_chance(contest.objects, contest.timing)
  require takes_turns(before, after, newcomers, drawn, left_out), left_out.has(loser)

  claim 0 <= rivals(loser, after) <= rivals(loser, before) - least_gain(contest.objects)

  // No drawn object is counted twice among those that the loser passes.
  drawn_have_their_own_ids(contest.objects, contest.shapes, left_out)
  passes_the_drawn(loser, drawn, left_out, before, after, newcomers)
  if contest.objects.first_where(object => object.id == loser) is some(object) {
    if contest.objects.all(other => other.group is none) {
      loses_to_eight(object, contest, left_out, offers, before, newcomers)
    } else {
      loses_to_one(object, contest, left_out, offers, before, newcomers)
    }
  }
}

proof fn loses_to_eight(
  loser: Object,
  contest: Contest,
  left_out: [Id],
  offers: Offers,
  turns: Turns,
  newcomers: IdSet,
) {
  spec drawn = drawn_of(contest.objects, contest.shapes, left_out)

  require is_outcome(contest, left_out, offers), contest.is_offered_by(offers, turns, newcomers)
  require all_have_a_chance(contest.objects, contest.timing)
  require contest.objects.has(loser), left_out.has(loser.id)
  require every object in contest.objects { object.group is none }

  claim drawn_rivals(loser.id, drawn, turns).size >= slot_count

  competitor = contest.competitor(loser.id)
  is_single(loser, contest, turns)
  prove every other in drawn {
    if contest.outranks(contest.competitor(other.id), competitor, offers) {
      turns.waits[other.id] >= turns.waits[loser.id]
    }
  } by {
    is_single(other, contest, turns)
    if contest.outranks(contest.competitor(other.id), competitor, offers) {
      is_offered_first(contest, offers, turns, newcomers, other.id, loser.id)
    }
  }

  betters = contest.betters(competitor, drawn, offers)
  prove drawn.all_distinct(object => object)
  prove betters.all_distinct(object => object)
  pigeonhole(betters, object => object, drawn_rivals(loser.id, drawn, turns))
  offered = contest.with_its_betters(competitor, drawn, offers)
  if offered.size <= slot_count { eight_have_room(offered, contest.shapes, contest.timing) }
}

// Any competitor has room by itself, so a loser has a better, with a part that had waited as long.
proof fn loses_to_one(
  loser: Object,
  contest: Contest,
  left_out: [Id],
  offers: Offers,
  turns: Turns,
  newcomers: IdSet,
) {
  spec drawn = drawn_of(contest.objects, contest.shapes, left_out)

  require is_outcome(contest, left_out, offers), contest.is_offered_by(offers, turns, newcomers)
  require all_have_a_chance(contest.objects, contest.timing)
  require contest.objects.has(loser), left_out.has(loser.id)

  claim drawn_rivals(loser.id, drawn, turns).size >= 1

  competitor = contest.competitor(loser.id)
  betters = contest.betters(competitor, drawn, offers)
  has_room_alone(loser, contest, drawn, turns)

  better = betters[0]
  prove drawn.has(better) and contest.outranks(contest.competitor(better.id), competitor, offers)
  is_offered_first(contest, offers, turns, newcomers, better.id, loser.id)
  has_a_turn(contest, turns.queue, better.id)
  has_the_longest_wait(contest, turns, loser.id)
  first = turns.queue[contest.turn(contest.competitor(better.id), turns.queue)]
  prove not left_out.has(first) and turns.waits[first] >= turns.waits[loser.id]
}

proof fn has_room_alone(object: Object, contest: Contest, drawn: [Object], turns: Turns) {
  spec members = contest.members(contest.competitor(object.id))

  require are_valid(contest.objects, contest.shapes), contest.objects.has(object)
  require object.is_on_screen(contest.shapes), all_have_a_chance(contest.objects, contest.timing)
  require contest.is_judged_by(drawn)

  claim has_room(members, contest.shapes, contest.timing)

  if contest.competitor_of(object) is :group(group) {
    is_whole(object, group, contest)
    prove contest.essential_of(drawn) == []
  } else {
    is_single(object, contest, turns)

    // The vertical blank has time for any one object.
    eight_have_room(members, contest.shapes, contest.timing)
  }
}

proof fn drawn_have_their_own_ids(objects: [Object], shapes: [Shape], left_out: [Id]) {
  require are_valid(objects, shapes)
  claim drawn_of(objects, shapes, left_out).all_distinct(object => object.id)
}

proof fn rivals_are_in_front(id: Id, turns: Turns) {
  claim 0 <= rivals(id, turns) < max_objects
  claim every other: Id {
    (turns.waits[other] >= turns.waits[id]) == (place(turns.queue, other) <= rivals(id, turns))
  }

  places_match(turns.queue)
}

// A loser's wait passes that of each drawn object, and no shorter wait catches up with it.
proof fn passes_the_drawn(
  loser: Id,
  drawn: [Object],
  left_out: [Id],
  before: Turns,
  after: Turns,
  newcomers: IdSet,
) {
  spec beaten_by = drawn_rivals(loser, drawn, before)

  require takes_turns(before, after, newcomers, drawn, left_out), left_out.has(loser)
  require drawn.all_distinct(object => object.id), every object in drawn { object.id != loser }

  claim 0 <= rivals(loser, after) <= rivals(loser, before) - beaten_by.size

  places_match(before.queue)

  // Its rivals after the frame, and those that it has passed, were all among its rivals before.
  rivals_are_in_front(loser, before)
  rivals_are_in_front(loser, after)
  in_front = after.queue[..rivals(loser, after) + 1]
  passed = beaten_by.map(object => object.id)
  prove every id in in_front {
    after.waits[id] > 0 and before.waits[id] >= before.waits[loser]
  }

  pigeonhole_in_range(
    in_front + passed,
    id => place(before.queue, id),
    0,
    rivals(loser, before) + 1,
  )
}
