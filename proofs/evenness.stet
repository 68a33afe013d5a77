// Why the lead passes back and forth between two characters that are equals, for fairness.stet.
part of sprites

// The place in the queue of a character's first id.
spec fn Character.turn(self, queue: Queue) -> Int {
  opaque

  queue.find_where(id => @ids.has(id)) else max_objects
}

spec fn Character.first(self, queue: Queue) -> Id { queue.get(@turn(queue)) else @id }

// It's 1 if the first character's turn comes before the other's, and otherwise 0.
spec fn lead(queue: Queue, one: Character, other: Character) -> Int {
  Int(one.turn(queue) < other.turn(queue))
}

spec fn were_on_screen(on_screen: IdSet, one: Character, other: Character) -> Bool {
  every id: Id {
    if one.ids.has(id) or other.ids.has(id) { on_screen.has(id) }
  }
}

spec fn have_no_newcomer(one: Character, other: Character, newcomers: IdSet) -> Bool {
  every id: Id {
    if one.ids.has(id) or other.ids.has(id) { not newcomers.has(id) }
  }
}

// Being left out alone puts one ahead. Unless either is new, that only happens to the one that's
// behind, and nothing else changes the lead.
fn Multiplexer.extra_loss(edit self, scene: Scene, one: Character, other: Character) -> Int
    fails ObjectError {
  claim @planner.entries.timing == old @planner.entries.timing
  claim if succeeds and are_equals(@planner.contest(scene.objects, scene.shapes), one, other) {
    new_lead = lead(@planner.turns.queue, one, other)
    were_on_screen(@planner.on_screen, one, other)
      and -1 <= result - new_lead <= 0
      and if were_on_screen(old @planner.on_screen, one, other) {
        result == new_lead - lead(old @planner.turns.queue, one, other)
      }
  }

  outcome = @outcome(scene.objects, scene.shapes)
  proof if outcome is some(frame) and are_equals(frame.contest(), one, other) {
    loser_was_behind(frame, one, other)
    if were_on_screen(frame.was_on_screen, one, other) { offers_keep_the_lead(frame, one, other) }
    lead_passes(frame, one, other)
  }

  Int(@frame.left_out().has(one.id)) - Int(@frame.left_out().has(other.id))
}

proof fn loser_was_behind(frame: Outcome, one: Character, other: Character) {
  spec contest = frame.contest()
  spec queue = frame.offers.queue
  spec one_lost = frame.left_out.has(one.id)
  spec other_lost = frame.left_out.has(other.id)

  require are_equals(contest, one, other)

  claim if one_lost != other_lost { lead(queue, one, other) == Int(other_lost) }

  prove one.turn(queue) == contest.turn(contest.competitor(one.id), queue)
  prove other.turn(queue) == contest.turn(contest.competitor(other.id), queue)
  if one_lost and not other_lost { winner_outranks(frame, one.id, other.id) }
  if other_lost and not one_lost { winner_outranks(frame, other.id, one.id) }
}

// Other newcomers don't change the order of these two.
proof fn offers_keep_the_lead(frame: Outcome, one: Character, other: Character) {
  require have_no_newcomer(one, other, frame.newcomers)
  require one.ids.has(one.id), other.ids.has(other.id)
  claim lead(frame.offers.queue, one, other) == lead(frame.before.queue, one, other)

  has_a_first_id(one, frame.before.queue)
  has_a_first_id(one, frame.offers.queue)
  has_a_first_id(other, frame.before.queue)
  has_a_first_id(other, frame.offers.queue)

  queue = frame.offers.queue
  waits = frame.offers.counted_waits
  keeps_order(frame, queue, waits, one.first(frame.before.queue), other.first(queue))
  keeps_order(frame, queue, waits, one.first(queue), other.first(frame.before.queue))
}

// All of a character's ids have waited one more frame, or else all were drawn.
proof fn waits_together(frame: Outcome, character: Character) {
  require character.is_in(frame.contest())
  claim every id: Id {
    if character.ids.has(id) {
      frame.after.waits[id]
        == if frame.left_out.has(character.id) { frame.before.waits[id] + 1 } else { 0 }
    }
  }
}

proof fn has_a_first_id(character: Character, queue: Queue) {
  spec turn = character.turn(queue)

  require queue.all_distinct(id => id), character.ids.has(character.id)

  claim 0 <= turn < max_objects and character.ids.has(queue[turn])
  claim every id: Id {
    if character.ids.has(id) { turn <= place(queue, id) }
  }

  places_match(queue)
}

// One that was left out alone has the lead. If both fared alike and neither is new, it stays where
// it was.
proof fn lead_passes(frame: Outcome, one: Character, other: Character) {
  spec before = frame.before.queue
  spec after = frame.after.queue
  spec one_lost = frame.left_out.has(one.id)
  spec other_lost = frame.left_out.has(other.id)

  require one.is_in(frame.contest()), other.is_in(frame.contest())

  claim if one_lost != other_lost { lead(after, one, other) == Int(one_lost) }
  claim if one_lost == other_lost and have_no_newcomer(one, other, frame.newcomers) {
    lead(after, one, other) == lead(before, one, other)
  }

  // Each character's ids share one fate, so the order among them doesn't matter.
  waits_together(frame, one)
  waits_together(frame, other)

  // Each one's first id before the frame is compared with the other's first id after it.
  has_a_first_id(one, before)
  has_a_first_id(one, after)
  has_a_first_id(other, before)
  has_a_first_id(other, after)
  keeps_order(frame, after, frame.after.waits, one.first(before), other.first(after))
  keeps_order(frame, after, frame.after.waits, one.first(after), other.first(before))
}

// `queue` is the frame's order of offers, or the turns after it, and is sorted by `waits`.
proof fn keeps_order(frame: Outcome, queue: Queue, waits: Waits, id: Id, other_id: Id) {
  spec before = frame.before
  spec newcomers = frame.newcomers
  spec is_ahead = place(queue, id) < place(queue, other_id)

  require is_by_wait(queue, waits), settles_ties(queue, waits, before.queue, newcomers)

  claim if waits[id] != waits[other_id] { is_ahead == (waits[id] > waits[other_id]) }
  claim if newcomers.has(id) == newcomers.has(other_id)
      and (waits[id] == waits[other_id]
        or waits[id] - before.waits[id] == waits[other_id] - before.waits[other_id]) {
    is_ahead == (place(before.queue, id) < place(before.queue, other_id))
  }

  places_match(before.queue)
  places_match(queue)
}

proof fn group_is_in(character: Character, group: Group, contest: Contest) {
  require are_valid(contest.objects, contest.shapes), not contest.is_too_big(group)
  require character.is_made_of(contest.parts(group))

  claim character.is_in(contest) and contest.competitor(character.id) == :group(group)
  claim contest.members(:group(group)) == contest.parts(group)
  claim contest.is_essential(:group(group)) == has_essential_part(contest.objects, group)

  if contest.parts(group).first_where(part => part.id == character.id) is some(part) {
    is_whole(part, group, contest)
  }
}
