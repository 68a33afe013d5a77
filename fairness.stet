// Why flicker is shared evenly over many frames. This is only for proofs.
part of sprites

// A competitor that lasts from frame to frame, whatever its group's number. It's known by one of
// its ids, and has just `ids` on the screen. For a single object, that's only its own.
data Character { id: Id, ids: IdSet }

// What a game draws in one frame.
data Scene { objects: List<Object>, shapes: List<Shape> }

// How many more frames one character was left out of than the other, and who competed in each.
data Tally { extra_losses: Int = 0, contests: ProofOnly<List<Contest>> = proof_only([]) }

// Plays any frames. If two characters were equals in each, they were left out equally often, give
// or take one frame, whatever else was there and whatever came before.
//
// That can't be required of the scenes beforehand. Two groups are only equals while neither is too
// big, which depends on who is drawn. So the claim is about the contests that really took place.
fn Multiplexer.tally(edit self, scenes: [Scene], one: Character, other: Character) -> Tally
    fails ObjectError {
  claim if succeeds {
    are_contests_of(result.contests, scenes, old @planner.entries.timing)
  }

  claim if succeeds and are_always_equals(result.contests, one, other) {
    -1 <= result.extra_losses <= 1
  }

  var tally = Tally {}
  for at, scene in scenes {
    invariant @planner.entries.timing == old @planner.entries.timing
    invariant are_contests_of(tally.contests, scenes[..at], @planner.entries.timing)

    // Either may be a newcomer in the first frame, which can move the lead though neither loses.
    invariant if are_always_equals(tally.contests, one, other) {
      (tally.extra_losses == 0 or were_on_screen(@planner.on_screen, one, other))
        and -1 <= tally.extra_losses - lead(@planner.turns.queue, one, other) <= 0
    }

    tally.extra_losses += @extra_loss(scene, one, other)
    tally.contests = proof_only(tally.contests + [@planner.contest(scene.objects, scene.shapes)])
  }

  tally
}

spec fn are_contests_of(contests: [Contest], scenes: [Scene], timing: Timing) -> Bool {
  contests.size == scenes.size and every at, contest in contests {
    contest.objects == scenes[at].objects
      and contest.shapes == scenes[at].shapes
      and contest.timing == timing
  }
}

spec fn are_always_equals(contests: [Contest], one: Character, other: Character) -> Bool {
  every contest in contests { are_equals(contest, one, other) }
}

// Each is one competitor, and they match in kind and in their objects' y and height.
spec fn are_equals(contest: Contest, one: Character, other: Character) -> Bool {
  first = contest.competitor(one.id)
  second = contest.competitor(other.id)
  one.is_in(contest)
    and other.is_in(contest)
    and contest.is_essential(first) == contest.is_essential(second)
    and are_level(contest, first, second)
}

spec fn Character.is_in(self, contest: Contest) -> Bool {
  @ids.has(@id) and is_together_with(@ids, @id, contest)
}

spec fn are_level(contest: Contest, one: Competitor, other: Competitor) -> Bool {
  is_permutation(
    contest.members(one).map(object => rows_of(object, contest.shapes)),
    contest.members(other).map(object => rows_of(object, contest.shapes)),
  )
}

// That covers any two objects on the screen that have no group, and the same kind, y and height.
internal proof fn singles_are_equals(contest: Contest, one: Object, other: Object) {
  require are_valid(contest.objects, contest.shapes),
    contest.objects.has(one),
    contest.objects.has(other)
  require one.is_on_screen(contest.shapes), other.is_on_screen(contest.shapes)
  require one.is_essential == other.is_essential, are_level_singles(one, other, contest.shapes)

  claim are_equals(
    contest,
    Character { id: one.id, ids: IdSet.of(one.id) },
    Character { id: other.id, ids: IdSet.of(other.id) },
  )

  ids_name_objects(contest)
  is_single(one, contest, Turns.new())
  is_single(other, contest, Turns.new())
}

// It also covers any two groups that aren't too big, and match in kind and in their parts' y and
// height.
internal proof fn groups_are_equals(
  contest: Contest,
  groups: (Group, Group),
  one: Character,
  other: Character,
) {
  require are_valid(contest.objects, contest.shapes), are_level_groups(contest, groups.0, groups.1)
  require has_essential_part(contest.objects, groups.0)
    == has_essential_part(contest.objects, groups.1)
  require one.is_made_of(contest.parts(groups.0)), other.is_made_of(contest.parts(groups.1))

  claim are_equals(contest, one, other)

  group_is_in(one, groups.0, contest)
  group_is_in(other, groups.1, contest)
}

spec fn Character.is_made_of(self, parts: [Object]) -> Bool {
  @ids.has(@id) and every id: Id {
    @ids.has(id) == any part in parts { part.id == id }
  }
}

proof fn group_is_in(character: Character, group: Group, contest: Contest) {
  require are_valid(contest.objects, contest.shapes), not contest.is_too_big(group)
  require character.is_made_of(contest.parts(group))

  claim character.is_in(contest) and contest.competitor(character.id) == :group(group)
  claim contest.members(:group(group)) == contest.parts(group)
  claim contest.is_essential(:group(group)) == has_essential_part(contest.objects, group)

  if contest.parts(group).first_where(part => part.id == character.id) is some(part) {
    is_whole(part, group, contest)
  }
}

// The place in the queue of a character's first id.
spec fn Character.turn(self, queue: Queue) -> Int {
  opaque

  queue.find_where(id => @ids.has(id)) else max_objects
}

// It's 1 if the first character's turn comes before the other's, and otherwise 0.
spec fn lead(queue: Queue, one: Character, other: Character) -> Int {
  Int(one.turn(queue) < other.turn(queue))
}

spec fn were_on_screen(on_screen: IdSet, one: Character, other: Character) -> Bool {
  every id: Id {
    if one.ids.has(id) or other.ids.has(id) { on_screen.has(id) }
  }
}

spec fn have_no_newcomer(one: Character, other: Character, newcomers: IdSet) -> Bool {
  every id: Id {
    if one.ids.has(id) or other.ids.has(id) { not newcomers.has(id) }
  }
}

// Being left out alone puts one ahead. Unless either is new, that only happens to the one that's
// behind, and nothing else changes the lead.
fn Multiplexer.extra_loss(edit self, scene: Scene, one: Character, other: Character) -> Int
    fails ObjectError {
  claim @planner.entries.timing == old @planner.entries.timing
  claim if succeeds and are_equals(@planner.contest(scene.objects, scene.shapes), one, other) {
    new_lead = lead(@planner.turns.queue, one, other)
    were_on_screen(@planner.on_screen, one, other)
      and -1 <= result - new_lead <= 0
      and if were_on_screen(old @planner.on_screen, one, other) {
        result == new_lead - lead(old @planner.turns.queue, one, other)
      }
  }

  outcome = @outcome(scene.objects, scene.shapes)
  proof if outcome is some(frame) and are_equals(frame.contest(), one, other) {
    loser_was_behind(frame, one, other)
    if were_on_screen(frame.was_on_screen, one, other) { offers_keep_the_lead(frame, one, other) }
    lead_passes(frame, one, other)
  }

  Int(@frame.left_out().has(one.id)) - Int(@frame.left_out().has(other.id))
}

proof fn loser_was_behind(frame: Outcome, one: Character, other: Character) {
  spec contest = frame.contest()
  spec queue = frame.offers.queue
  spec one_lost = frame.left_out.has(one.id)
  spec other_lost = frame.left_out.has(other.id)

  require are_equals(contest, one, other)

  claim if one_lost != other_lost { lead(queue, one, other) == Int(other_lost) }

  prove one.turn(queue) == contest.turn(contest.competitor(one.id), queue)
  prove other.turn(queue) == contest.turn(contest.competitor(other.id), queue)
  if one_lost and not other_lost { winner_outranks(frame, one.id, other.id) }
  if other_lost and not one_lost { winner_outranks(frame, other.id, one.id) }
}

// Other newcomers don't change the order of these two.
proof fn offers_keep_the_lead(frame: Outcome, one: Character, other: Character) {
  require have_no_newcomer(one, other, frame.newcomers)
  require one.ids.has(one.id), other.ids.has(other.id)
  claim lead(frame.offers.queue, one, other) == lead(frame.before.queue, one, other)

  has_a_first_id(one, frame.before.queue)
  has_a_first_id(one, frame.offers.queue)
  has_a_first_id(other, frame.before.queue)
  has_a_first_id(other, frame.offers.queue)

  queue = frame.offers.queue
  waits = frame.offers.counted_waits
  keeps_order(frame, queue, waits, one.first(frame.before.queue), other.first(queue))
  keeps_order(frame, queue, waits, one.first(queue), other.first(frame.before.queue))
}

spec fn Character.first(self, queue: Queue) -> Id { queue.get(@turn(queue)) else @id }

// All of a character's ids have waited one more frame, or else all were drawn.
proof fn waits_together(frame: Outcome, character: Character) {
  require character.is_in(frame.contest())
  claim every id: Id {
    if character.ids.has(id) {
      frame.after.waits[id]
        == if frame.left_out.has(character.id) { frame.before.waits[id] + 1 } else { 0 }
    }
  }
}

proof fn has_a_first_id(character: Character, queue: Queue) {
  spec turn = character.turn(queue)

  require queue.all_distinct(id => id), character.ids.has(character.id)

  claim 0 <= turn < max_objects and character.ids.has(queue[turn])
  claim every id: Id {
    if character.ids.has(id) { turn <= place(queue, id) }
  }

  places_match(queue)
}

// One that was left out alone has the lead. If both fared alike and neither is new, it stays where
// it was.
proof fn lead_passes(frame: Outcome, one: Character, other: Character) {
  spec before = frame.before.queue
  spec after = frame.after.queue
  spec one_lost = frame.left_out.has(one.id)
  spec other_lost = frame.left_out.has(other.id)

  require one.is_in(frame.contest()), other.is_in(frame.contest())

  claim if one_lost != other_lost { lead(after, one, other) == Int(one_lost) }
  claim if one_lost == other_lost and have_no_newcomer(one, other, frame.newcomers) {
    lead(after, one, other) == lead(before, one, other)
  }

  // Each character's ids share one fate, so the order among them doesn't matter.
  waits_together(frame, one)
  waits_together(frame, other)
  places_match(after)

  // Each one's first id before the frame is compared with the other's first id after it.
  has_a_first_id(one, before)
  has_a_first_id(one, after)
  has_a_first_id(other, before)
  has_a_first_id(other, after)
  keeps_order(frame, after, frame.after.waits, one.first(before), other.first(after))
  keeps_order(frame, after, frame.after.waits, one.first(after), other.first(before))
}

// `queue` is the frame's order of offers, or the turns after it, and is sorted by `waits`.
proof fn keeps_order(frame: Outcome, queue: Queue, waits: Waits, id: Id, other_id: Id) {
  spec before = frame.before
  spec newcomers = frame.newcomers
  spec is_ahead = place(queue, id) < place(queue, other_id)

  require is_by_wait(queue, waits), settles_ties(queue, waits, before.queue, newcomers)

  claim if waits[id] != waits[other_id] { is_ahead == (waits[id] > waits[other_id]) }
  claim if newcomers.has(id) == newcomers.has(other_id)
      and (waits[id] == waits[other_id]
        or waits[id] - before.waits[id] == waits[other_id] - before.waits[other_id]) {
    is_ahead == (place(before.queue, id) < place(before.queue, other_id))
  }

  places_match(before.queue)
  places_match(queue)
}
