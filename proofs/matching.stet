// Why, of two competitors on the same lines, the right one wins.
part of sprites

// Of two competitors on the same lines, the winner outranks the loser. Otherwise the loser could
// have had its place.
proof fn winner_outranks(frame: Outcome, loser: Id, winner: Id) {
  spec contest = frame.contest()
  spec lost = contest.competitor(loser)
  spec won = contest.competitor(winner)

  require are_level(contest, lost, won)
  require frame.left_out.has(loser), contest.is_on_screen(winner), not frame.left_out.has(winner)

  claim contest.outranks(won, lost, frame.offers)

  if not contest.outranks(won, lost, frame.offers) {
    betters = contest.betters(lost, frame.drawn(), frame.offers)
    winners = contest.members(won)
    none_is_offered_twice(frame, lost, won)
    fewer_have_room(betters + winners, frame.drawn(), frame.shapes, frame.timing)
    level_have_room(betters, contest.members(lost), winners, frame.shapes, frame.timing)
  }
}

// So if they're of one kind, the winner has waited at least as long, and longer if only the loser
// has a newcomer.
proof fn winner_has_waited(frame: Outcome, loser: Id, winner: Id) {
  spec contest = frame.contest()
  spec lost = contest.competitor(loser)
  spec won = contest.competitor(winner)
  spec margin = contest.wait(won, frame.before) - contest.wait(lost, frame.before)

  require are_level(contest, lost, won)
  require frame.left_out.has(loser), contest.is_on_screen(winner), not frame.left_out.has(winner)

  claim if contest.is_essential(lost) { contest.is_essential(won) }
  claim if contest.is_essential(lost) == contest.is_essential(won) {
    is_only_new =
      contest.has_newcomer(lost, frame.newcomers) and not contest.has_newcomer(won, frame.newcomers)
    margin >= Int(is_only_new)
  }

  winner_outranks(frame, loser, winner)
  if contest.is_essential(lost) == contest.is_essential(won) {
    is_offered_first(contest, frame.offers, frame.before, frame.newcomers, winner, loser)
  }
}

// In each band, some objects count just where others on the same lines did.
proof fn level_have_room(
  rest: [Object],
  objects: [Object],
  others: [Object],
  shapes: [Shape],
  timing: Timing,
) {
  spec rows = objects.map(object => rows_of(object, shapes))
  spec other_rows = others.map(object => rows_of(object, shapes))

  require has_room(rest + others, shapes, timing), is_permutation(rows, other_rows)

  claim has_room(rest + objects, shapes, timing)

  prove every end in 0..=screen_height {
    every first in 0..=end {
      count_in_band(rest + objects, shapes, first, end)
        == count_in_band(rest + others, shapes, first, end)
    }
  } by {
    prove count_in_band(objects, shapes, first, end)
      == rows.count(lines => max(lines.y, 0) < end and lines.bottom >= first)

    // The others are counted in the same way, and have the same rows.
    prove count_in_band(others, shapes, first, end)
      == other_rows.count(lines => max(lines.y, 0) < end and lines.bottom >= first)
  }
}

// An object that has no group competes by itself, with its own kind and wait.
proof fn is_single(object: Object, contest: Contest, turns: Turns) {
  spec competitor = contest.competitor(object.id)

  require are_valid(contest.objects, contest.shapes), contest.objects.has(object)
  require object.is_on_screen(contest.shapes), contest.competitor_of(object) is :object(_)

  claim contest.members(competitor) == [object]
  claim contest.is_essential(competitor) == object.is_essential
  claim contest.wait(competitor, turns) == turns.waits[object.id]

  has_the_longest_wait(contest, turns, object.id)
  members = contest.members(competitor)
  prove members.has(object) and members.all(other => other == object)
  pigeonhole(members, other => other, [object])
}

// A group that isn't too big competes as its parts on the screen.
proof fn is_whole(part: Object, group: Group, contest: Contest) {
  require are_valid(contest.objects, contest.shapes), contest.objects.has(part)
  require part.group == group, not contest.is_too_big(group)

  claim contest.competitor(part.id) == :group(group)
  claim contest.members(:group(group)) == contest.parts(group)
  claim contest.is_essential(:group(group)) == has_essential_part(contest.objects, group)

  filter_same(
    contest.objects,
    object => object.is_on_screen(contest.shapes)
      and contest.competitor(object.id) == :group(group),
    object => object.group == group and object.is_on_screen(contest.shapes),
  )
}

// It also has the longest of their waits.
proof fn waits_as_its_parts(part: Object, group: Group, contest: Contest, turns: Turns) {
  spec wait = contest.wait(:group(group), turns)

  require are_valid(contest.objects, contest.shapes), contest.objects.has(part)
  require contest.is_on_screen(part.id), part.group == group, not contest.is_too_big(group)

  claim any longest in contest.parts(group) { turns.waits[longest.id] == wait }
  claim every other in contest.parts(group) { turns.waits[other.id] <= wait }

  has_the_longest_wait(contest, turns, part.id)
  prove every other in contest.parts(group) { turns.waits[other.id] <= wait } by {
    has_the_longest_wait(contest, turns, other.id)
  }
}
