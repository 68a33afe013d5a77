// Who competes with whom in a frame, and in what order. This is only for proofs.
import ../console/hardware { Timing }
import ../console/shape { Shape }
import ./ids { Id, IdSet, max_objects }
import ./objects { Group, GroupSet, Object, are_valid, has_essential_part }
import ./queue { Queue, place, places_match, settles_ties }
import ./room { has_room }
import ./turns { Offers, Turns }

// Which groups are too big depends on who is drawn, so it's given here, and `is_judged_by` says
// whether it's right.
pub spec data Contest {
  objects: List<Object>,
  shapes: List<Shape>,
  timing: Timing,
  too_big: GroupSet,
}

pub spec type Competitor = object(Id) | group(Group)

// A group's parts that are on the screen.
pub spec fn Contest.parts(self, group: Group) -> [Object] {
  @objects.filter(object => object.group == group and object.is_on_screen(@shapes))
}

pub spec fn Contest.is_too_big(self, group: Group) -> Bool { @too_big.has(group) }

// A group is too big just if it has no room, by itself if it has an essential part, and otherwise
// beside the drawn objects that count as essential.
pub spec fn Contest.is_judged_by(self, drawn: [Object]) -> Bool {
  opaque

  every group: Group {
    beside = if has_essential_part(@objects, group) { [] } else { @essential_of(drawn) }
    @is_too_big(group) == not has_room(beside + @parts(group), @shapes, @timing)
  }
}

pub spec fn Contest.essential_of(self, drawn: [Object]) -> [Object] {
  drawn.filter(object => @is_essential(@competitor(object.id)))
}

// The list has just the groups that are too big, from the lowest up.
pub spec fn Contest.is_list_of_too_big(self, groups: [Group]) -> Bool {
  (every group: Group { groups.has(group) == @is_too_big(group) })
    and every later in 0..groups.size {
      every k in 0..later { groups[k] < groups[later] }
    }
}

pub spec fn Contest.is_on_screen(self, id: Id) -> Bool {
  any object in @objects { object.id == id and object.is_on_screen(@shapes) }
}

// An object competes as its group, unless it has none or that's too big.
pub spec fn Contest.competitor(self, id: Id) -> Competitor {
  opaque

  object = @objects.first_where(object => object.id == id) else return :object(id)
  @competitor_of(object)
}

pub spec fn Contest.competitor_of(self, object: Object) -> Competitor {
  group = object.group else return :object(object.id)
  if @is_too_big(group) { :object(object.id) } else { :group(group) }
}

// The objects on the screen that compete as one.
pub spec fn Contest.members(self, competitor: Competitor) -> [Object] {
  @objects.filter(object => object.is_on_screen(@shapes) and @competitor(object.id) == competitor)
}

// These are the ids on the screen that compete as one with this id.
pub spec fn is_together_with(ids: IdSet, id: Id, contest: Contest) -> Bool {
  every other: Id {
    ids.has(other)
      == (contest.is_on_screen(other) and contest.competitor(other) == contest.competitor(id))
  }
}

// One of its objects is marked essential, whether or not that one is on the screen.
pub spec fn Contest.is_essential(self, competitor: Competitor) -> Bool {
  opaque

  any object in @objects { object.is_essential and @competitor(object.id) == competitor }
}

// The place in a queue of the first of its objects that's on the screen.
pub spec fn Contest.turn(self, competitor: Competitor, queue: Queue) -> Int {
  opaque

  queue.find_where(id => @is_on_screen(id) and @competitor(id) == competitor) else max_objects
}

// The longest wait of its objects that are on the screen, which is that of the first in the queue.
pub spec fn Contest.wait(self, competitor: Competitor, turns: Turns) -> Int {
  opaque

  first = turns.queue.get(@turn(competitor, turns.queue)) else return 0
  turns.waits[first]
}

// Places are offered by wait, and a newcomer has its competitor's. It wins ties, and any others
// keep their order.
pub spec fn Contest.is_offered_by(self, offers: Offers, turns: Turns, newcomers: IdSet) -> Bool {
  settles_ties(offers.queue, offers.counted_waits, turns.queue, newcomers) and every id: Id {
    if newcomers.has(id) {
      @is_on_screen(id) and offers.counted_waits[id] == @wait(@competitor(id), turns)
    } else {
      offers.counted_waits[id] == turns.waits[id]
    }
  }
}

// Essential competitors come first, and then those whose turn it is.
pub spec fn Contest.outranks(self, one: Competitor, other: Competitor, offers: Offers) -> Bool {
  if @is_essential(one) != @is_essential(other) { return @is_essential(one) }
  @turn(one, offers.queue) < @turn(other, offers.queue)
}

// The drawn objects that outrank a competitor.
pub spec fn Contest.betters(
  self,
  competitor: Competitor,
  drawn: [Object],
  offers: Offers,
) -> [Object] {
  drawn.filter(other => @outranks(@competitor(other.id), competitor, offers))
}

pub spec fn Contest.with_its_betters(
  self,
  competitor: Competitor,
  drawn: [Object],
  offers: Offers,
) -> [Object] {
  @betters(competitor, drawn, offers) + @members(competitor)
}

// Each competitor is drawn whole or left out whole.
pub spec fn Contest.splits_nobody(self, left_out: [Id]) -> Bool {
  every id: Id {
    every other: Id {
      if left_out.has(id) and @is_on_screen(other) and @competitor(other) == @competitor(id) {
        left_out.has(other)
      }
    }
  }
}

// A competitor is only left out if there's no room for it beside the drawn objects that outrank it.
pub spec fn Contest.has_no_room_for(self, left_out: [Id], drawn: [Object], offers: Offers) -> Bool {
  every id in left_out {
    not has_room(@with_its_betters(@competitor(id), drawn, offers), @shapes, @timing)
  }
}

pub proof fn ids_name_objects(contest: Contest) {
  require are_valid(contest.objects, contest.shapes)
  claim every object in contest.objects {
    contest.competitor(object.id) == contest.competitor_of(object)
      and contest.is_on_screen(object.id) == object.is_on_screen(contest.shapes)
  }
}

// No part of an ordinary group counts as essential, whether or not the group is too big.
pub proof fn ordinary_groups_stay_ordinary(contest: Contest, object: Object, group: Group) {
  require are_valid(contest.objects, contest.shapes), contest.objects.has(object)
  require not has_essential_part(contest.objects, group)
  claim if object.group == group { not contest.is_essential(contest.competitor(object.id)) }
}

// The turn of an object's competitor is that of one of its objects, and no later than its own.
pub proof fn has_a_turn(contest: Contest, queue: Queue, id: Id) {
  spec turn = contest.turn(contest.competitor(id), queue)

  require queue.all_distinct(other => other), contest.is_on_screen(id)

  claim 0 <= turn <= place(queue, id) < max_objects
  claim contest.is_on_screen(queue[turn])
    and contest.competitor(queue[turn]) == contest.competitor(id)

  places_match(queue)
}

pub proof fn has_the_longest_wait(contest: Contest, turns: Turns, id: Id) {
  spec competitor = contest.competitor(id)

  require contest.is_on_screen(id)

  claim any first: Id {
    contest.is_on_screen(first)
      and contest.competitor(first) == competitor
      and turns.waits[first] == contest.wait(competitor, turns)
  }

  claim turns.waits[id] <= contest.wait(competitor, turns)

  has_a_turn(contest, turns.queue, id)
}

pub spec fn Contest.has_newcomer(self, competitor: Competitor, newcomers: IdSet) -> Bool {
  any id: Id { newcomers.has(id) and @competitor(id) == competitor }
}

// A competitor is offered its place by its own wait, and as a newcomer if it has one.
proof fn is_offered_as(contest: Contest, offers: Offers, turns: Turns, newcomers: IdSet, id: Id) {
  spec competitor = contest.competitor(id)
  spec turn = contest.turn(competitor, offers.queue)

  require contest.is_offered_by(offers, turns, newcomers), contest.is_on_screen(id)

  claim 0 <= turn < max_objects
  claim offers.counted_waits[offers.queue[turn]] == contest.wait(competitor, turns)
  claim newcomers.has(offers.queue[turn]) == contest.has_newcomer(competitor, newcomers)

  places_match(offers.queue)
  has_a_turn(contest, offers.queue, id)
  has_a_turn(contest, turns.queue, id)
  has_the_longest_wait(contest, turns, offers.queue[turn])
  has_a_turn(contest, offers.queue, turns.queue[contest.turn(competitor, turns.queue)])
  prove every other: Id {
    if newcomers.has(other) and contest.competitor(other) == competitor {
      newcomers.has(offers.queue[turn])
    }
  }
}

// Of two competitors, the first to be offered a place has waited at least as long, and longer if
// only the other has a newcomer.
pub proof fn is_offered_first(
  contest: Contest,
  offers: Offers,
  turns: Turns,
  newcomers: IdSet,
  id: Id,
  other_id: Id,
) {
  spec one = contest.competitor(id)
  spec other = contest.competitor(other_id)

  require contest.is_offered_by(offers, turns, newcomers)
  require contest.is_on_screen(id), contest.is_on_screen(other_id)
  require contest.turn(one, offers.queue) < contest.turn(other, offers.queue)

  claim contest.wait(one, turns) >= contest.wait(other, turns)
  claim if contest.has_newcomer(other, newcomers) and not contest.has_newcomer(one, newcomers) {
    contest.wait(one, turns) > contest.wait(other, turns)
  }

  is_offered_as(contest, offers, turns, newcomers, id)
  is_offered_as(contest, offers, turns, newcomers, other_id)
}
