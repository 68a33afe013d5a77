// Decides who is drawn in a frame, by offering each competitor a place in order of rank.

part choice_proof, break_up_proof, verdict_proof

import ../console/shape { Shape }
import ./bookings { Bookings }
import ./contest { Contest, has_a_turn, ids_name_objects, ordinary_groups_stay_ordinary }
import ./entries {
  Entries, can_load_fewer, can_load_if_has_room, can_load_list, has_room_if_can_load, list_fits,
}
import ./groups { Groups }
import ./ids { Id, IdSet, max_objects }
import ./lineup { Cast, Lineup }
import ./objects { Group, GroupSet, Object, are_valid, has_essential_part, max_groups, with_ids }
import ./queue { place, places_match }
import ./room { has_room }
import ./spans { Span, fits }
import ./turns { Offers, Turns }

// Who is drawn, which groups are too big, and the order in which places were offered.
pub data Verdict { drawn: IdSet, too_big: GroupSet, offers: ProofOnly<Offers> }

// The right groups are too big, and each competitor is drawn whole, unless it has no room beside
// the drawn objects that outrank it.
pub spec fn Verdict.settles(self, contest: Contest) -> Bool {
  shown = with_ids(contest.objects, @drawn)
  contest.is_judged_by(shown) and keeps_together(@drawn, contest) and every id: Id {
    if @drawn.has(id) {
      contest.is_on_screen(id)
    } else {
      rivals = contest.with_its_betters(contest.competitor(id), shown, @offers)
      not contest.is_on_screen(id) or not has_room(rivals, contest.shapes, contest.timing)
    }
  }
}

// As a plain function it gets inlined in `Planner.plan`, and a frame is up to a tenth slower.
pub simd fn choose(
  objects: [Object],
  cast: Cast,
  entries: Entries,
  turns: Turns,
  shapes: ProofOnly<List<Shape>>,
) -> Verdict {
  proved require cast.is_for(objects, shapes) and entries.has_entered(objects, shapes)
  claim never panics
  claim entries.can_load(result.drawn)
  claim {
    contest = Contest { objects, shapes, timing: entries.timing, too_big: result.too_big }
    result.settles(contest) and contest.is_offered_by(result.offers, turns, cast.newcomers)
  }

  // The essential competitors go first, so their groups are judged with nothing else there.
  var choice = Choice {}
  too_big = choice.find_too_big(cast.groups.essential, cast.groups, entries)
  spec contest = Contest { objects, shapes, timing: entries.timing, too_big }
  var lineup = Lineup.of(objects, cast, too_big, turns, proof_only(contest))
  proof all_have_turns(contest, lineup.offers)
  choice.offer_places(lineup, entries, is_essential: true)

  spec first = lineup
  spec essential = choice.accepted
  proof only_essential_are_chosen(entries, essential, first, cast)

  // The ordinary groups are judged beside the essential objects that got a place.
  also_too_big = choice.find_too_big(cast.groups.ordinary(), cast.groups, entries)
  lineup.break_up(also_too_big, objects, cast, turns)
  proof essential_stay_chosen(entries, essential, first, lineup, turns, cast.newcomers)
  choice.offer_places(lineup, entries, is_essential: false)

  proof {
    all_have_turns(lineup.contest, lineup.offers)
    groups_are_judged(entries, lineup.contest, cast, essential, choice.accepted)
    losers_have_no_room(entries, choice.accepted, lineup.contest, lineup.offers)
  }

  Verdict { drawn: choice.accepted, too_big: lineup.too_big, offers: proof_only(lineup.offers) }
}

// The objects that have been given a place so far.
type Choice {
  accepted: IdSet = IdSet {},
  bookings: Bookings = Bookings.new(),
  order: ProofOnly<List<Id>> = proof_only([]),
}

// Offers a place to each competitor of one kind, in turn.
fn Choice.offer_places(edit self, lineup: Lineup, entries: Entries, is_essential: Bool) {
  spec start = if is_essential { 0 } else { max_objects }
  spec contest = lineup.contest
  spec offers = lineup.offers

  proved require @is_booked(entries) and has_chosen(entries, @accepted, start, contest, offers)
  claim never panics
  claim @is_booked(entries) and has_chosen(entries, @accepted, start + max_objects, contest, offers)
  claim entries.can_load(@accepted)
  claim every id: Id {
    if lineup.essential.has(id) != is_essential { @accepted.has(id) == (old @accepted).has(id) }
  }

  proof all_have_turns(contest, offers)

  kind = if is_essential { lineup.essential } else { lineup.ordinary }
  var waiting = kind
  for position, id in lineup.offers.queue {
    invariant @is_booked(entries)
      and has_chosen(entries, @accepted, start + position, contest, offers)
    invariant is_waiting(waiting, kind, position, contest, offers)

    spec before = @accepted
    spec next = start + position
    proof whose_turn(contest, offers, position)
    if not waiting.has(id) {
      proof one_more_offer(entries, before, before, IdSet {}, next, contest, offers)
      continue
    }

    // An object by itself is spared the copy that a group is tried on.
    ids = lineup.together[id]
    prove every other: Id {
      ids.has(other) == (contest.is_on_screen(other) and rank(contest, other, offers) == next)
    }

    _ = if ids == IdSet.of(id) { @accept(id, entries) } else { @accept_all(ids, entries) }
    waiting = waiting.without(ids)
    proof one_more_offer(entries, before, @accepted, ids, next, contest, offers)
  }

  proof can_load_list(entries, @accepted, @order)
}

// Returns those of the judged groups whose parts on the screen couldn't be loaded beside the
// objects that have a place.
fn Choice.find_too_big(self, judged: GroupSet, groups: Groups, entries: Entries) -> GroupSet {
  proved require @is_booked(entries)
  proved require every group: Group {
    every id: Id {
      if judged.has(group) and groups.parts[group].has(id) { not @accepted.has(id) }
    }
  }

  claim never panics
  claim every group: Group {
    result.has(group)
      == (judged.has(group) and not entries.can_load(@accepted.union(groups.parts[group])))
  }

  var too_big = GroupSet {}, list = [Group(0); max_groups]
  count = judged.list_into(edit list)
  for at, group in list[..count] {
    invariant every other: Group {
      too_big.has(other)
        == (list[..at].has(other) and not entries.can_load(@accepted.union(groups.parts[other])))
    }

    var trial = copy self
    if not trial.accept_all(groups.parts[group], entries) { too_big.add(group) }
  }

  too_big
}

// Gives an object a place. Returns false, and changes nothing, if some load would then be late.
fn Choice.accept(edit self, id: Id, entries: Entries) -> Bool {
  spec offered = (old @accepted).union(IdSet.of(id))

  proved require @is_booked(entries) and not @accepted.has(id)
  claim never panics
  claim result == entries.can_load(offered)
  claim @is_booked(entries) and @accepted == if result { offered } else { old @accepted }

  entry = entries.by_id[id]
  spec order = @order + [id]
  prove entries.spans(order)
    == entries.spans(@order) + [Span { deadline: entry.deadline, release: entry.release }]
  proof {
    pigeonhole_in_range(order, other => other, 0, max_objects)
    if fits(entries.spans(order)) { can_load_list(entries, offered, order) }
    if entries.can_load(offered) { list_fits(entries, offered, order) }
  }

  if not @bookings.try_add(entry.deadline, entry.release) { return false }
  @accepted.add(id)
  @order = proof_only(order)
  true
}

// The same for several objects, which all get a place or else take no room.
fn Choice.accept_all(edit self, ids: IdSet, entries: Entries) -> Bool {
  spec offered = (old @accepted).union(ids)

  proved require @is_booked(entries)
  proved require every id: Id { not (ids.has(id) and @accepted.has(id)) }
  claim never panics
  claim result == entries.can_load(offered)
  claim @is_booked(entries)
  claim every id: Id {
    @accepted.has(id) == ((old @accepted).has(id) or (result and ids.has(id)))
  }

  var trial = self, list = [Id(0); max_objects]
  count = ids.list_into(edit list)
  for at, id in list[..count] {
    invariant every other: Id {
      trial.accepted.has(other) == (@accepted.has(other) or list[..at].has(other))
    }

    proof can_load_fewer(entries, trial.accepted.union(IdSet.of(id)), offered)
    if not trial.accept(id, entries) { return false }
  }

  proof can_load_list(entries, offered, trial.order)
  self = trial
  true
}
