// Why the essential competitors' places still stand, once some ordinary groups are found too big.
part of choice

// They differ only in which ordinary groups are too big.
spec fn differ_in_ordinary_groups(one: Contest, other: Contest) -> Bool {
  one.objects == other.objects and one.shapes == other.shapes and every group: Group {
    if has_essential_part(one.objects, group) { one.is_too_big(group) == other.is_too_big(group) }
  }
}

// The same ids are essential in both, and make up the same competitors.
spec fn agree_on_essential(one: Contest, other: Contest) -> Bool {
  every id: Id {
    is_essential = one.is_essential(one.competitor(id))
    one.is_on_screen(id) == other.is_on_screen(id)
      and is_essential == other.is_essential(other.competitor(id))
      and if is_essential { one.competitor(id) == other.competitor(id) }
  }
}

proof fn essential_are_the_same(one: Contest, other: Contest) {
  require are_valid(one.objects, one.shapes), differ_in_ordinary_groups(one, other)
  claim agree_on_essential(one, other)
}

// No part of an ordinary group has a place yet, when those groups are judged.
proof fn only_essential_are_chosen(entries: Entries, chosen: IdSet, lineup: Lineup, cast: Cast) {
  spec contest = lineup.contest

  require cast.is_for(contest.objects, contest.shapes)
  require has_chosen(entries, chosen, max_objects, contest, lineup.offers)

  claim every id: Id {
    if chosen.has(id) {
      contest.is_on_screen(id) and contest.is_essential(contest.competitor(id))
    }
  }

  claim every group: Group {
    every id: Id {
      if cast.groups.parts[group].has(id) and chosen.has(id) { cast.groups.essential.has(group) }
    }
  }

  all_have_turns(contest, lineup.offers)
  ids_name_objects(contest)
}

// An essential id is offered its place with the same wait in both.
proof fn essential_waits_as_long(
  id: Id,
  first: Contest,
  first_offers: Offers,
  last: Contest,
  offers: Offers,
  turns: Turns,
  newcomers: IdSet,
) {
  require agree_on_essential(first, last)
  require first.is_offered_by(first_offers, turns, newcomers)
  require last.is_offered_by(offers, turns, newcomers)
  require first.is_on_screen(id), first.is_essential(first.competitor(id))
  claim first_offers.counted_waits[id] == offers.counted_waits[id]

  prove first.turn(first.competitor(id), turns.queue) == last.turn(last.competitor(id), turns.queue)
}

proof fn essential_stays_ahead(
  winner: Id,
  loser: Id,
  first: Contest,
  first_offers: Offers,
  last: Contest,
  offers: Offers,
  turns: Turns,
  newcomers: IdSet,
) {
  require agree_on_essential(first, last)
  require first.is_offered_by(first_offers, turns, newcomers)
  require last.is_offered_by(offers, turns, newcomers)
  require first.is_on_screen(winner), first.is_on_screen(loser)
  require first.is_essential(first.competitor(loser))
  require first.outranks(first.competitor(winner), first.competitor(loser), first_offers)
  claim last.outranks(last.competitor(winner), last.competitor(loser), offers)

  // The winner's first id in the old order is compared with the loser's first in the new one.
  has_a_turn(first, first_offers.queue, winner)
  has_a_turn(last, offers.queue, loser)
  ahead = first_offers.queue[first.turn(first.competitor(winner), first_offers.queue)]
  behind = offers.queue[last.turn(last.competitor(loser), offers.queue)]
  has_a_turn(last, offers.queue, ahead)
  has_a_turn(first, first_offers.queue, behind)
  essential_waits_as_long(ahead, first, first_offers, last, offers, turns, newcomers)
  essential_waits_as_long(behind, first, first_offers, last, offers, turns, newcomers)
  places_match(first_offers.queue)
  places_match(offers.queue)
  prove place(first_offers.queue, ahead) < place(first_offers.queue, behind)
  prove place(offers.queue, ahead) < place(offers.queue, behind)
}

// The places that were given to the essential competitors are right for the final order too.
proof fn essential_stay_chosen(
  entries: Entries,
  chosen: IdSet,
  before: Lineup,
  after: Lineup,
  turns: Turns,
  newcomers: IdSet,
) {
  spec first = before.contest
  spec first_offers = before.offers
  spec last = after.contest
  spec offers = after.offers

  require are_valid(first.objects, first.shapes), differ_in_ordinary_groups(first, last)
  require first.is_offered_by(first_offers, turns, newcomers)
  require last.is_offered_by(offers, turns, newcomers)
  require has_chosen(entries, chosen, max_objects, first, first_offers)

  claim has_chosen(entries, chosen, max_objects, last, offers)

  essential_are_the_same(first, last)
  all_have_turns(first, first_offers)
  all_have_turns(last, offers)
  prove every loser: Id {
    every offered: IdSet {
      if first.is_on_screen(loser)
          and first.is_essential(first.competitor(loser))
          and crowds_out(entries, offered, loser, chosen, first, first_offers) {
        is_crowded_out(entries, loser, chosen, last, offers)
      }
    }
  } by {
    prove every id: Id {
      if chosen.has(id)
          and first.outranks(first.competitor(id), first.competitor(loser), first_offers) {
        last.outranks(last.competitor(id), last.competitor(loser), offers)
      }
    } by {
      essential_stays_ahead(id, loser, first, first_offers, last, offers, turns, newcomers)
    }

    // So the same objects still crowd it out.
    is_crowded_out_by(entries, loser, chosen, last, offers, offered)
  }
}
