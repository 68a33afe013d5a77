// Why nobody is left out of a frame that has room for them and all who could outrank them.
part of sprites

// There's no room for any list that has a loser's competitor and all that outrank it.
proof fn has_no_room_among(frame: Outcome, loser: Id, all: [Object]) {
  spec contest = frame.contest()
  spec competitor = contest.competitor(loser)
  spec offered = contest.with_its_betters(competitor, frame.drawn(), frame.offers)

  require frame.left_out.has(loser)
  require every object in frame.objects {
    if object.is_on_screen(frame.shapes)
        and (contest.competitor(object.id) == competitor
          or contest.outranks(contest.competitor(object.id), competitor, frame.offers)) {
      all.has(object)
    }
  }

  claim not has_room(all, frame.shapes, frame.timing)

  none_is_offered_twice(frame, competitor, competitor)
  if has_room(all, frame.shapes, frame.timing) {
    fewer_have_room(offered, all, frame.shapes, frame.timing)
  }
}

proof fn none_is_offered_twice(frame: Outcome, one: Competitor, other: Competitor) {
  spec betters = frame.contest().betters(one, frame.drawn(), frame.offers)

  require not frame.contest().outranks(other, one, frame.offers)

  claim (betters + frame.contest().members(other)).all_distinct(object => object)

  prove frame.drawn().all_distinct(object => object)
  prove betters.all_distinct(object => object)
}

// A game can tell from the frame's list which of the drawn objects counted as essential.
proof fn essential_are_as_listed(frame: Outcome) {
  spec contest = frame.contest()
  spec drawn = frame.drawn()

  claim essential_among(drawn, frame.objects, frame.listed) == contest.essential_of(drawn)

  ids_name_objects(contest)
  filter_same(
    drawn,
    object => contest.is_essential(contest.competitor(object.id)),
    object => object.is_essential
      or (object.group is some(group)
        and has_essential_part(frame.objects, group)
        and not frame.listed.has(group)),
  )
}

// If the essential objects have room, none of their groups is too big, so they're just the
// essential competitors.
proof fn counts_as_essential(frame: Outcome) {
  spec contest = frame.contest()

  require has_room(frame.essential(), frame.shapes, frame.timing)

  claim every object in frame.objects {
    contest.is_essential(contest.competitor(object.id))
      == is_tied_to_essential(object, frame.objects)
  } by {
    ids_name_objects(contest)
    if object.group is some(group) and is_tied_to_essential(object, frame.objects) {
      prove every part in contest.parts(group) { frame.essential().has(part) }
      fewer_have_room(contest.parts(group), frame.essential(), frame.shapes, frame.timing)
    }
  }
}

// Whatever outranks a newcomer is essential, new or waiting.
proof fn betters_are_urgent(frame: Outcome, newcomer: Id) {
  spec contest = frame.contest()
  spec competitor = contest.competitor(newcomer)

  require frame.newcomers.has(newcomer)

  claim every object in frame.on_screen() {
    if contest.competitor(object.id) == competitor
        or contest.outranks(contest.competitor(object.id), competitor, frame.offers) {
      frame.is_tied_to_urgent(object)
    }
  } by {
    if contest.turn(contest.competitor(object.id), frame.offers.queue)
        < contest.turn(competitor, frame.offers.queue) {
      is_offered_first(contest, frame.offers, frame.before, frame.newcomers, object.id, newcomer)
    }

    counts_as_urgent(frame, object)
  }
}

proof fn counts_as_urgent(frame: Outcome, object: Object) {
  spec contest = frame.contest()
  spec competitor = contest.competitor(object.id)

  require frame.on_screen().has(object)

  claim if contest.is_essential(competitor)
      or contest.has_newcomer(competitor, frame.newcomers)
      or contest.wait(competitor, frame.before) > 0 {
    frame.is_tied_to_urgent(object)
  }

  ids_name_objects(contest)
  has_the_longest_wait(contest, frame.before, object.id)
}
