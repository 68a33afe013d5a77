// Turns a frame's objects into register writes.

part choice_proof, lineup_proof, room_proof

import ../console/hardware { Timing, Write }
import ../console/rules { is_legal }
import ../console/shape { Shape }
import ./bookings { Bookings }
import ./check { ObjectError, check }
import ./contest { Contest, has_a_turn, ids_name_objects, ordinary_groups_stay_ordinary }
import ./entries {
  Entries, can_load_fewer, can_load_if_has_room, can_load_list, has_room_if_can_load, list_fits,
}
import ./groups { Groups }
import ./height_order { HeightOrder, pairs_passed }
import ./ids { Id, IdSet, max_objects }
import ./lineup { Cast, Lineup }
import ./objects {
  Group, GroupSet, Object, are_valid, drawn_of, has_essential_part, is_report_on, max_groups,
  takes_turns,
}
import ./queue { place, places_match }
import ./room { has_room }
import ./schedule { draws_just, max_writes, schedule }
import ./spans { Span, crowd, fits }
import ./turns { Offers, Turns }

pub type Plan {
  write_buffer: [Write; max_writes] = [Write { line: 0, slot: 0, register: :x(0) }; max_writes],
  write_count: Size = 0,
  left_out_buffer: [Id; max_objects] = [0; max_objects],
  left_out_count: Size = 0,
  too_big_buffer: [Group; max_groups] = [0; max_groups],
  too_big_count: Size = 0,

  // The sort's work beyond one pass. Nothing else in a plan shows which order the sort began with.
  sort_moves: Int = 0,
}
  claim @write_count <= max_writes
    and @left_out_count <= max_objects
    and @too_big_count <= max_groups

pub fn Plan.new() -> Plan { Plan {} }

pub fn Plan.writes(self) -> [Write] { @write_buffer[..@write_count] }

pub fn Plan.left_out(self) -> [Id] { @left_out_buffer[..@left_out_count] }

pub fn Plan.too_big(self) -> [Group] { @too_big_buffer[..@too_big_count] }

pub type Planner {
  pub readonly entries: Entries,
  order: HeightOrder = HeightOrder.new(),
  pub readonly turns: Turns = Turns.new(),

  // The ids that were on the screen in the last frame, whether or not they were drawn.
  pub readonly on_screen: IdSet = IdSet {},

  // Claims speak of the last frame's groups that were too big, and its order of offers. The next
  // frame needs neither, so they aren't stored.
  pub readonly too_big: ProofOnly<GroupSet> = proof_only(GroupSet {}),
  pub readonly offers: ProofOnly<Offers> = proof_only(Turns.new().plain_offers()),
}

pub fn Planner.new(timing: Timing) -> Planner { Planner { entries: Entries.new(timing) } }

// Who competed in the last frame, given its objects and shapes.
pub spec fn Planner.contest(self, objects: [Object], shapes: [Shape]) -> Contest {
  Contest { objects, shapes, timing: @entries.timing, too_big: @too_big }
}

// Replaces `plan` with the next frame's. A frame that's refused changes nothing.
pub fn Planner.plan(edit self, objects: [Object], shapes: [Shape], edit plan: Plan)
    fails ObjectError {
  claim fails == not are_valid(objects, shapes)
  claim if fails { identical(self, old self) and identical(plan, old plan) }
  claim never panics except [turns.wait_overflows]
  claim @entries.timing == old @entries.timing
  claim if succeeds { is_legal(plan.writes(), shapes, @entries.timing) }
  claim if succeeds { is_report_on(plan.left_out(), objects, shapes) }
  claim if succeeds {
    draws_just(plan.writes(), drawn_of(objects, shapes, plan.left_out()), shapes)
  }

  claim if succeeds {
    contest = @contest(objects, shapes)
    contest.is_list_of_too_big(plan.too_big())
      and contest.is_judged_by(drawn_of(objects, shapes, plan.left_out()))
      and contest.splits_nobody(plan.left_out())
      and every id: Id { @on_screen.has(id) == contest.is_on_screen(id) }
  }

  claim if succeeds {
    contest = @contest(objects, shapes)
    shown = drawn_of(objects, shapes, plan.left_out())
    new = @on_screen.without(old @on_screen)
    takes_turns(old @turns, @turns, new, shown, plan.left_out())
      and contest.is_offered_by(@offers, old @turns, new)
      and contest.has_no_room_for(plan.left_out(), shown, @offers)
  }

  // The sort starts from the last frame's order, and leaves this frame's for the next.
  claim if succeeds {
    plan.sort_moves == pairs_passed((old @order).ids(), @entries.ys)
  }

  claim if succeeds { @order.is_sorted_by(@entries.ys) }

  check(objects, shapes)

  on_screen = @entries.enter(objects, shapes)
  newcomers = on_screen.without(@on_screen)
  spec chooser = self  // Self changes before the choice's claims are used.
  Verdict { drawn, too_big, offers } = @choose(objects, on_screen, newcomers, proof_only(shapes))
  @too_big = proof_only(too_big)
  @offers = proof_only(offers)
  spec contest = @contest(objects, shapes)
  left_out = on_screen.without(drawn)
  plan.sort_moves = @order.update(@entries.ys)
  plan.write_count = schedule(
    drawn,
    @entries,
    @order,
    edit plan.write_buffer,
    proof_only(objects),
    proof_only(shapes),
  )
  plan.left_out_count = left_out.list_into(edit plan.left_out_buffer)
  plan.too_big_count = too_big.list_into(edit plan.too_big_buffer)
  spec shown = drawn_of(objects, shapes, plan.left_out())
  prove every id: Id {
    drawn.has(id) == any object in shown { object.id == id }
  }

  proof filter_same(
    objects,
    object => drawn.has(object.id),
    object => object.is_on_screen(shapes) and not plan.left_out().has(object.id),
  )

  prove every id in plan.left_out() { chooser.is_crowded_out(id, drawn, contest, offers) }
  prove every id in plan.left_out() {
    not has_room(
      contest.with_its_betters(contest.competitor(id), shown, offers),
      shapes,
      @entries.timing,
    )
  } by {
    has_no_room(chooser, id, shown, drawn, contest, offers)
  }

  @turns.record(drawn, left_out, newcomers)
  @on_screen = on_screen
}

// Who is drawn in a frame, which groups are too big, and the order in which places were offered.
type Verdict { drawn: IdSet, too_big: GroupSet, offers: Offers }

// Offers each competitor a place, in order of rank.
fn Planner.choose(
  self,
  objects: [Object],
  on_screen: IdSet,
  newcomers: IdSet,
  shapes: ProofOnly<List<Shape>>,
) -> Verdict {
  proved require are_valid(objects, shapes) and @entries.has_entered(objects, shapes)
  proved require every id: Id {
    on_screen.has(id) == (any object in objects { object.id == id and object.is_on_screen(shapes) })
      and if newcomers.has(id) { on_screen.has(id) }
  }

  claim never panics
  claim @entries.can_load(result.drawn)
  claim {
    contest = Contest { objects, shapes, timing: @entries.timing, too_big: result.too_big }
    contest.is_offered_by(result.offers, @turns, newcomers)
      and contest.is_judged_by(objects.filter(object => result.drawn.has(object.id)))
      and keeps_together(result.drawn, contest)
      and every id: Id {
        if result.drawn.has(id) {
          on_screen.has(id)
        } else {
          not on_screen.has(id) or @is_crowded_out(id, result.drawn, contest, result.offers)
        }
      }
  }

  cast = Cast { on_screen, newcomers, groups: Groups.of(objects, on_screen) }
  var choice = Choice {}

  // The essential competitors go first, so their groups are judged with nothing else there.
  too_big = @find_too_big(cast.groups, cast.groups.essential, choice)
  spec contest = Contest { objects, shapes, timing: @entries.timing, too_big }
  var lineup = Lineup.of(objects, cast, too_big, @turns, proof_only(contest))
  proof all_have_turns(contest, lineup.offers)
  @offer_places(edit choice, lineup, is_essential: true)
  spec first = lineup
  spec essential = choice.accepted
  proof only_essential_are_chosen(self, essential, contest, first.offers, cast.groups, on_screen)

  // The ordinary groups are judged beside the essential objects that got a place.
  lineup.break_up(@find_too_big(cast.groups, cast.groups.ordinary(), choice), objects, cast, @turns)
  proof essential_stay_chosen(
    self, essential, contest, first.offers, lineup.contest, lineup.offers, newcomers,
  )
  @offer_places(edit choice, lineup, is_essential: false)

  proof {
    all_have_turns(lineup.contest, lineup.offers)
    groups_are_judged(self, lineup.contest, cast.groups, on_screen, essential, choice.accepted)
  }

  Verdict { drawn: choice.accepted, too_big: lineup.too_big, offers: lineup.offers }
}

// Returns those of the judged groups whose parts on the screen couldn't be loaded beside the
// objects that have a place.
fn Planner.find_too_big(self, groups: Groups, judged: GroupSet, beside: Choice) -> GroupSet {
  proved require @has_booked(beside)
  proved require every group: Group {
    every id: Id {
      if judged.has(group) and groups.parts[group].has(id) { not beside.accepted.has(id) }
    }
  }

  claim never panics
  claim every group: Group {
    result.has(group)
      == (judged.has(group) and not @entries.can_load(beside.accepted.union(groups.parts[group])))
  }

  var too_big = GroupSet {}, list = [Group(0); max_groups]
  count = judged.list_into(edit list)
  for at, group in list[..count] {
    invariant every other: Group {
      too_big.has(other)
        == (list[..at].has(other)
          and not @entries.can_load(beside.accepted.union(groups.parts[other])))
    }

    var trial = copy beside
    if not @accept_all(edit trial, groups.parts[group]) { too_big.add(group) }
  }

  too_big
}

// Offers a place to each competitor of one kind, in turn.
fn Planner.offer_places(self, edit choice: Choice, lineup: Lineup, is_essential: Bool) {
  spec start = if is_essential { 0 } else { max_objects }
  spec contest = lineup.contest
  spec offers = lineup.offers

  proved require @has_booked(choice) and @has_chosen(choice.accepted, start, contest, offers)
  claim never panics
  claim @has_booked(choice) and @has_chosen(choice.accepted, start + max_objects, contest, offers)
  claim @entries.can_load(choice.accepted)
  claim every id: Id {
    if lineup.essential.has(id) != is_essential {
      choice.accepted.has(id) == (old choice).accepted.has(id)
    }
  }

  proof all_have_turns(contest, offers)

  kind = if is_essential { lineup.essential } else { lineup.ordinary }
  var waiting = kind
  for position, id in lineup.offers.queue {
    invariant @has_booked(choice)
      and @has_chosen(choice.accepted, start + position, contest, offers)
    invariant is_waiting(waiting, kind, position, contest, offers)

    spec before = choice.accepted
    spec next = start + position
    proof whose_turn(contest, offers, position)
    if not waiting.has(id) {
      proof one_more_offer(self, before, before, IdSet {}, next, contest, offers)
      continue
    }

    // An object by itself is spared the copy that a group is tried on.
    ids = lineup.together[id]
    prove every other: Id {
      ids.has(other) == (contest.is_on_screen(other) and rank(contest, other, offers) == next)
    }

    _ = if ids == IdSet.of(id) { @accept(edit choice, id) } else { @accept_all(edit choice, ids) }
    waiting = waiting.without(ids)
    proof one_more_offer(self, before, choice.accepted, ids, next, contest, offers)
  }

  proof can_load_list(@entries, choice.accepted, choice.order)
}

// The objects that have been given a place so far.
type Choice {
  accepted: IdSet = IdSet {},
  bookings: Bookings = Bookings.new(),
  order: ProofOnly<List<Id>> = proof_only([]),
}

// Gives an object a place. Returns false, and changes nothing, if some load would then be late.
fn Planner.accept(self, edit choice: Choice, id: Id) -> Bool {
  spec offered = (old choice).accepted.union(IdSet.of(id))

  proved require @has_booked(choice) and not choice.accepted.has(id)
  claim never panics
  claim result == @entries.can_load(offered)
  claim @has_booked(choice)
    and choice.accepted == if result { offered } else { (old choice).accepted }

  entry = @entries.by_id[id]
  spec order = choice.order + [id]
  prove @entries.spans(order)
    == @entries.spans(choice.order) + [Span { deadline: entry.deadline, release: entry.release }]
  proof {
    pigeonhole_in_range(order, other => other, 0, max_objects)
    if fits(@entries.spans(order)) { can_load_list(@entries, offered, order) }
    if @entries.can_load(offered) { list_fits(@entries, offered, order) }
  }

  if not choice.bookings.try_add(entry.deadline, entry.release) { return false }
  choice.accepted.add(id)
  choice.order = proof_only(order)
  true
}

// The same for several objects, which all get a place or else take no room.
fn Planner.accept_all(self, edit choice: Choice, ids: IdSet) -> Bool {
  spec offered = (old choice).accepted.union(ids)

  proved require @has_booked(choice)
  proved require every id: Id { not (ids.has(id) and choice.accepted.has(id)) }
  claim never panics
  claim result == @entries.can_load(offered)
  claim @has_booked(choice)
  claim every id: Id {
    choice.accepted.has(id) == ((old choice).accepted.has(id) or (result and ids.has(id)))
  }

  var trial = choice, list = [Id(0); max_objects]
  count = ids.list_into(edit list)
  for at, id in list[..count] {
    invariant every other: Id {
      trial.accepted.has(other) == (choice.accepted.has(other) or list[..at].has(other))
    }

    proof can_load_fewer(@entries, trial.accepted.union(IdSet.of(id)), offered)
    if not @accept(edit trial, id) { return false }
  }

  proof can_load_list(@entries, offered, trial.order)
  choice = trial
  true
}
