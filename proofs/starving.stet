// Why an object that's left out of a frame has fewer rivals after it.
part of sprites

// The drawn objects that had waited at least as long as an id.
spec fn Outcome.drawn_rivals(self, id: Id) -> [Object] {
  @drawn().filter(other => @before.waits[other.id] >= @before.waits[id])
}

// A loser's wait passes that of each drawn object, and no shorter wait catches up with it.
proof fn passes_the_drawn(frame: Outcome, loser: Id) {
  spec before = frame.before
  spec after = frame.after
  spec beaten_by = frame.drawn_rivals(loser)

  require frame.left_out.has(loser)

  claim 0 <= rivals(loser, after) <= rivals(loser, before) - beaten_by.size

  // No drawn object is counted twice among those that the loser passes.
  prove frame.drawn().all_distinct(object => object.id)
  places_match(before.queue)

  // Its rivals after the frame, and those that it has passed, were all among its rivals before.
  rivals_are_in_front(loser, before)
  rivals_are_in_front(loser, after)
  in_front = after.queue[..rivals(loser, after) + 1]
  passed = beaten_by.map(object => object.id)
  prove every id in in_front {
    after.waits[id] > 0 and before.waits[id] >= before.waits[loser]
  }

  prove every id in passed {
    after.waits[id] == 0 and before.waits[id] >= before.waits[loser]
  }

  prove passed.all_distinct(id => id)
  prove (in_front + passed).all_distinct(id => id)
  pigeonhole_in_range(
    in_front + passed,
    id => place(before.queue, id),
    0,
    rivals(loser, before) + 1,
  )
}

proof fn rivals_are_in_front(id: Id, turns: Turns) {
  claim 0 <= rivals(id, turns) < max_objects
  claim every other: Id {
    (turns.waits[other] >= turns.waits[id]) == (place(turns.queue, other) <= rivals(id, turns))
  }

  places_match(turns.queue)
}

// Any eight objects have room, so without groups a loser has eight betters.
proof fn loses_to_eight(frame: Outcome, loser: Object) {
  spec contest = frame.contest()
  spec drawn = frame.drawn()

  require all_have_a_chance(frame.objects, frame.timing), frame.leaves_out(loser)
  require every object in frame.objects { object.group is none }

  claim frame.drawn_rivals(loser.id).size >= slot_count

  competitor = contest.competitor(loser.id)
  is_single(loser, contest, frame.before)
  prove every other in drawn {
    if contest.outranks(contest.competitor(other.id), competitor, frame.offers) {
      frame.before.waits[other.id] >= frame.before.waits[loser.id]
    }
  } by {
    is_single(other, contest, frame.before)
    if contest.outranks(contest.competitor(other.id), competitor, frame.offers) {
      is_offered_first(contest, frame.offers, frame.before, frame.newcomers, other.id, loser.id)
    }
  }

  betters = contest.betters(competitor, drawn, frame.offers)
  prove drawn.all_distinct(object => object)
  prove betters.all_distinct(object => object)
  pigeonhole(betters, object => object, frame.drawn_rivals(loser.id))
  offered = contest.with_its_betters(competitor, drawn, frame.offers)
  if offered.size <= slot_count { eight_have_room(offered, frame.shapes, frame.timing) }
}

// Any competitor has room by itself, so a loser has a better, with a part that had waited as long.
proof fn loses_to_one(frame: Outcome, loser: Object) {
  spec contest = frame.contest()
  spec turns = frame.before

  require all_have_a_chance(frame.objects, frame.timing), frame.leaves_out(loser)

  claim frame.drawn_rivals(loser.id).size >= 1

  competitor = contest.competitor(loser.id)
  betters = contest.betters(competitor, frame.drawn(), frame.offers)
  has_room_alone(frame, loser)

  better = betters[0]
  prove frame.drawn().has(better)
    and contest.outranks(contest.competitor(better.id), competitor, frame.offers)
  is_offered_first(contest, frame.offers, turns, frame.newcomers, better.id, loser.id)
  has_a_turn(contest, turns.queue, better.id)
  has_the_longest_wait(contest, turns, loser.id)
  first = turns.queue[contest.turn(contest.competitor(better.id), turns.queue)]
  prove not frame.left_out.has(first) and turns.waits[first] >= turns.waits[loser.id]
}

proof fn has_room_alone(frame: Outcome, object: Object) {
  spec contest = frame.contest()
  spec members = contest.members(contest.competitor(object.id))

  require all_have_a_chance(frame.objects, frame.timing), frame.on_screen().has(object)

  claim has_room(members, frame.shapes, frame.timing)

  if contest.competitor_of(object) is :group(group) {
    is_whole(object, group, contest)
    prove contest.essential_of(frame.drawn()) == []
  } else {
    is_single(object, contest, frame.before)

    // The vertical blank has time for any one object.
    eight_have_room(members, frame.shapes, frame.timing)
  }
}
