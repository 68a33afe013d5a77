// Why the claims on `Multiplexer.advance` rule out each harm in harm.stet.
part of sprites

// A game can tell from the frame's list which of the drawn objects counted as essential.
proof fn essential_are_as_listed(frame: Outcome) {
  spec contest = frame.contest()
  spec drawn = frame.drawn()

  claim essential_among(drawn, frame.objects, frame.listed) == contest.essential_of(drawn)

  ids_name_objects(contest)
  filter_same(
    drawn,
    object => contest.is_essential(contest.competitor(object.id)),
    object => object.is_essential
      or (object.group is some(group)
        and has_essential_part(frame.objects, group)
        and not frame.listed.has(group)),
  )
}

proof fn fewer_have_room(fewer: [Object], all: [Object], shapes: [Shape], timing: Timing) {
  require has_room(all, shapes, timing), fewer.all_distinct(object => object)
  require every object in fewer { all.has(object) }
  claim has_room(fewer, shapes, timing)

  prove every end in 0..=screen_height {
    every first in 0..=end {
      count_in_band(fewer, shapes, first, end) <= count_in_band(all, shapes, first, end)
    }
  } by {
    count_of_some(fewer, all, object => object.top() < end and object.bottom(shapes) >= first)
  }
}

proof fn none_is_offered_twice(frame: Outcome, one: Competitor, other: Competitor) {
  spec betters = frame.contest().betters(one, frame.drawn(), frame.offers)

  require not frame.contest().outranks(other, one, frame.offers)

  claim (betters + frame.contest().members(other)).all_distinct(object => object)

  prove frame.drawn().all_distinct(object => object)
  prove betters.all_distinct(object => object)
}

// There's no room for any list that has a loser's competitor and all that outrank it.
proof fn has_no_room_among(frame: Outcome, loser: Id, all: [Object]) {
  spec contest = frame.contest()
  spec competitor = contest.competitor(loser)
  spec offered = contest.with_its_betters(competitor, frame.drawn(), frame.offers)

  require frame.left_out.has(loser)
  require every object in frame.objects {
    if object.is_on_screen(frame.shapes)
        and (contest.competitor(object.id) == competitor
          or contest.outranks(contest.competitor(object.id), competitor, frame.offers)) {
      all.has(object)
    }
  }

  claim not has_room(all, frame.shapes, frame.timing)

  none_is_offered_twice(frame, competitor, competitor)
  if has_room(all, frame.shapes, frame.timing) {
    fewer_have_room(offered, all, frame.shapes, frame.timing)
  }
}

// If the essential objects have room, none of their groups is too big, so they're just the
// essential competitors.
proof fn counts_as_essential(frame: Outcome) {
  spec contest = frame.contest()

  require has_room(frame.essential(), frame.shapes, frame.timing)

  claim every object in frame.objects {
    contest.is_essential(contest.competitor(object.id))
      == is_tied_to_essential(object, frame.objects)
  } by {
    ids_name_objects(contest)
    if object.group is some(group) and is_tied_to_essential(object, frame.objects) {
      prove every part in contest.parts(group) { frame.essential().has(part) }
      fewer_have_room(contest.parts(group), frame.essential(), frame.shapes, frame.timing)
    }
  }
}

// Of two competitors on the same lines, the winner outranks the loser. Otherwise the loser could
// have had its place.
proof fn winner_outranks(frame: Outcome, loser: Id, winner: Id) {
  spec contest = frame.contest()
  spec lost = contest.competitor(loser)
  spec won = contest.competitor(winner)

  require are_level(contest, lost, won)
  require frame.left_out.has(loser), contest.is_on_screen(winner), not frame.left_out.has(winner)

  claim contest.outranks(won, lost, frame.offers)

  if not contest.outranks(won, lost, frame.offers) {
    betters = contest.betters(lost, frame.drawn(), frame.offers)
    winners = contest.members(won)
    none_is_offered_twice(frame, lost, won)
    fewer_have_room(betters + winners, frame.drawn(), frame.shapes, frame.timing)
    level_have_room(betters, contest.members(lost), winners, frame.shapes, frame.timing)
  }
}

// So if they're of one kind, the winner has waited at least as long, and longer if only the loser
// has a newcomer.
proof fn winner_has_waited(frame: Outcome, loser: Id, winner: Id) {
  spec contest = frame.contest()
  spec lost = contest.competitor(loser)
  spec won = contest.competitor(winner)
  spec margin = contest.wait(won, frame.before) - contest.wait(lost, frame.before)

  require are_level(contest, lost, won)
  require frame.left_out.has(loser), contest.is_on_screen(winner), not frame.left_out.has(winner)

  claim if contest.is_essential(lost) { contest.is_essential(won) }
  claim if contest.is_essential(lost) == contest.is_essential(won) {
    is_only_new =
      contest.has_newcomer(lost, frame.newcomers) and not contest.has_newcomer(won, frame.newcomers)
    margin >= Int(is_only_new)
  }

  winner_outranks(frame, loser, winner)
  if contest.is_essential(lost) == contest.is_essential(won) {
    is_offered_first(contest, frame.offers, frame.before, frame.newcomers, winner, loser)
  }
}

// In each band, some objects count just where others on the same lines did.
proof fn level_have_room(
  rest: [Object],
  objects: [Object],
  others: [Object],
  shapes: [Shape],
  timing: Timing,
) {
  spec rows = objects.map(object => rows_of(object, shapes))
  spec other_rows = others.map(object => rows_of(object, shapes))

  require has_room(rest + others, shapes, timing), is_permutation(rows, other_rows)

  claim has_room(rest + objects, shapes, timing)

  prove every end in 0..=screen_height {
    every first in 0..=end {
      count_in_band(rest + objects, shapes, first, end)
        == count_in_band(rest + others, shapes, first, end)
    }
  } by {
    prove count_in_band(objects, shapes, first, end)
      == rows.count(lines => max(lines.y, 0) < end and lines.bottom >= first)

    // The others are counted in the same way, and have the same rows.
    prove count_in_band(others, shapes, first, end)
      == other_rows.count(lines => max(lines.y, 0) < end and lines.bottom >= first)
  }
}

// An object that has no group competes by itself, with its own kind and wait.
proof fn is_single(object: Object, contest: Contest, turns: Turns) {
  spec competitor = contest.competitor(object.id)

  require are_valid(contest.objects, contest.shapes), contest.objects.has(object)
  require object.is_on_screen(contest.shapes), contest.competitor_of(object) is :object(_)

  claim contest.members(competitor) == [object]
  claim contest.is_essential(competitor) == object.is_essential
  claim contest.wait(competitor, turns) == turns.waits[object.id]

  has_the_longest_wait(contest, turns, object.id)
  members = contest.members(competitor)
  prove members.has(object) and members.all(other => other == object)
  pigeonhole(members, other => other, [object])
}

// A group that isn't too big competes as its parts on the screen.
proof fn is_whole(part: Object, group: Group, contest: Contest) {
  require are_valid(contest.objects, contest.shapes), contest.objects.has(part)
  require part.group == group, not contest.is_too_big(group)

  claim contest.competitor(part.id) == :group(group)
  claim contest.members(:group(group)) == contest.parts(group)
  claim contest.is_essential(:group(group)) == has_essential_part(contest.objects, group)

  filter_same(
    contest.objects,
    object => object.is_on_screen(contest.shapes)
      and contest.competitor(object.id) == :group(group),
    object => object.group == group and object.is_on_screen(contest.shapes),
  )
}

// It also has the longest of their waits.
proof fn waits_as_its_parts(part: Object, group: Group, contest: Contest, turns: Turns) {
  spec wait = contest.wait(:group(group), turns)

  require are_valid(contest.objects, contest.shapes), contest.objects.has(part)
  require contest.is_on_screen(part.id), part.group == group, not contest.is_too_big(group)

  claim any longest in contest.parts(group) { turns.waits[longest.id] == wait }
  claim every other in contest.parts(group) { turns.waits[other.id] <= wait }

  has_the_longest_wait(contest, turns, part.id)
  prove every other in contest.parts(group) { turns.waits[other.id] <= wait } by {
    has_the_longest_wait(contest, turns, other.id)
  }
}

// Whatever outranks a newcomer is essential, new or waiting.
proof fn betters_are_urgent(frame: Outcome, newcomer: Id) {
  spec contest = frame.contest()
  spec competitor = contest.competitor(newcomer)

  require frame.newcomers.has(newcomer)

  claim every object in frame.on_screen() {
    if contest.competitor(object.id) == competitor
        or contest.outranks(contest.competitor(object.id), competitor, frame.offers) {
      frame.is_tied_to_urgent(object)
    }
  } by {
    if contest.turn(contest.competitor(object.id), frame.offers.queue)
        < contest.turn(competitor, frame.offers.queue) {
      is_offered_first(contest, frame.offers, frame.before, frame.newcomers, object.id, newcomer)
    }

    counts_as_urgent(frame, object)
  }
}

proof fn counts_as_urgent(frame: Outcome, object: Object) {
  spec contest = frame.contest()
  spec competitor = contest.competitor(object.id)

  require frame.on_screen().has(object)

  claim if contest.is_essential(competitor)
      or contest.has_newcomer(competitor, frame.newcomers)
      or contest.wait(competitor, frame.before) > 0 {
    frame.is_tied_to_urgent(object)
  }

  ids_name_objects(contest)
  has_the_longest_wait(contest, frame.before, object.id)
}

proof fn eight_have_room(objects: [Object], shapes: [Shape], timing: Timing) {
  require objects.size <= slot_count,
    timing.writes_on(0) >= hardware.registers_per_slot * slot_count
  claim has_room(objects, shapes, timing)
}

// The drawn objects that had waited at least as long as an id.
spec fn Outcome.drawn_rivals(self, id: Id) -> [Object] {
  @drawn().filter(other => @before.waits[other.id] >= @before.waits[id])
}

// A loser's wait passes that of each drawn object, and no shorter wait catches up with it.
proof fn passes_the_drawn(frame: Outcome, loser: Id) {
  spec before = frame.before
  spec after = frame.after
  spec beaten_by = frame.drawn_rivals(loser)

  require frame.left_out.has(loser)

  claim 0 <= rivals(loser, after) <= rivals(loser, before) - beaten_by.size

  // No drawn object is counted twice among those that the loser passes.
  prove frame.drawn().all_distinct(object => object.id)
  places_match(before.queue)

  // Its rivals after the frame, and those that it has passed, were all among its rivals before.
  rivals_are_in_front(loser, before)
  rivals_are_in_front(loser, after)
  in_front = after.queue[..rivals(loser, after) + 1]
  passed = beaten_by.map(object => object.id)
  prove every id in in_front {
    after.waits[id] > 0 and before.waits[id] >= before.waits[loser]
  }

  prove every id in passed {
    after.waits[id] == 0 and before.waits[id] >= before.waits[loser]
  }

  prove passed.all_distinct(id => id)
  prove (in_front + passed).all_distinct(id => id)
  pigeonhole_in_range(
    in_front + passed,
    id => place(before.queue, id),
    0,
    rivals(loser, before) + 1,
  )
}

proof fn rivals_are_in_front(id: Id, turns: Turns) {
  claim 0 <= rivals(id, turns) < max_objects
  claim every other: Id {
    (turns.waits[other] >= turns.waits[id]) == (place(turns.queue, other) <= rivals(id, turns))
  }

  places_match(turns.queue)
}

// Any eight objects have room, so without groups a loser has eight betters.
proof fn loses_to_eight(frame: Outcome, loser: Object) {
  spec contest = frame.contest()
  spec drawn = frame.drawn()

  require all_have_a_chance(frame.objects, frame.timing), frame.leaves_out(loser)
  require every object in frame.objects { object.group is none }

  claim frame.drawn_rivals(loser.id).size >= slot_count

  competitor = contest.competitor(loser.id)
  is_single(loser, contest, frame.before)
  prove every other in drawn {
    if contest.outranks(contest.competitor(other.id), competitor, frame.offers) {
      frame.before.waits[other.id] >= frame.before.waits[loser.id]
    }
  } by {
    is_single(other, contest, frame.before)
    if contest.outranks(contest.competitor(other.id), competitor, frame.offers) {
      is_offered_first(contest, frame.offers, frame.before, frame.newcomers, other.id, loser.id)
    }
  }

  betters = contest.betters(competitor, drawn, frame.offers)
  prove drawn.all_distinct(object => object)
  prove betters.all_distinct(object => object)
  pigeonhole(betters, object => object, frame.drawn_rivals(loser.id))
  offered = contest.with_its_betters(competitor, drawn, frame.offers)
  if offered.size <= slot_count { eight_have_room(offered, frame.shapes, frame.timing) }
}

// Any competitor has room by itself, so a loser has a better, with a part that had waited as long.
proof fn loses_to_one(frame: Outcome, loser: Object) {
  spec contest = frame.contest()
  spec turns = frame.before

  require all_have_a_chance(frame.objects, frame.timing), frame.leaves_out(loser)

  claim frame.drawn_rivals(loser.id).size >= 1

  competitor = contest.competitor(loser.id)
  betters = contest.betters(competitor, frame.drawn(), frame.offers)
  has_room_alone(frame, loser)

  better = betters[0]
  prove frame.drawn().has(better)
    and contest.outranks(contest.competitor(better.id), competitor, frame.offers)
  is_offered_first(contest, frame.offers, turns, frame.newcomers, better.id, loser.id)
  has_a_turn(contest, turns.queue, better.id)
  has_the_longest_wait(contest, turns, loser.id)
  first = turns.queue[contest.turn(contest.competitor(better.id), turns.queue)]
  prove not frame.left_out.has(first) and turns.waits[first] >= turns.waits[loser.id]
}

proof fn has_room_alone(frame: Outcome, object: Object) {
  spec contest = frame.contest()
  spec members = contest.members(contest.competitor(object.id))

  require all_have_a_chance(frame.objects, frame.timing), frame.on_screen().has(object)

  claim has_room(members, frame.shapes, frame.timing)

  if contest.competitor_of(object) is :group(group) {
    is_whole(object, group, contest)
    prove contest.essential_of(frame.drawn()) == []
  } else {
    is_single(object, contest, frame.before)

    // The vertical blank has time for any one object.
    eight_have_room(members, frame.shapes, frame.timing)
  }
}
