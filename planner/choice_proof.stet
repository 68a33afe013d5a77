// What holds while places are being offered, in terms of ids and ticks.
part of choice

// The bookings are those of the accepted ids.
spec fn Choice.is_booked(self, entries: Entries) -> Bool {
  opaque

  @bookings.accepted == entries.spans(@order)
    and @order.all_distinct(id => id)
    and every id: Id { @order.has(id) == @accepted.has(id) }
}

// Lower ranks are offered a place first.
spec fn rank(contest: Contest, id: Id, offers: Offers) -> Int {
  competitor = contest.competitor(id)
  contest.turn(competitor, offers.queue)
    + if contest.is_essential(competitor) { 0 } else { max_objects }
}

// The loser's competitor doesn't fit beside some of the drawn objects that outrank it.
spec fn is_crowded_out(
  entries: Entries,
  loser: Id,
  drawn: IdSet,
  contest: Contest,
  offers: Offers,
) -> Bool {
  opaque

  any offered: IdSet { crowds_out(entries, offered, loser, drawn, contest, offers) }
}

spec fn crowds_out(
  entries: Entries,
  offered: IdSet,
  loser: Id,
  drawn: IdSet,
  contest: Contest,
  offers: Offers,
) -> Bool {
  not entries.can_load(offered) and every id: Id {
    if offered.has(id) {
      (contest.is_on_screen(id) and contest.competitor(id) == contest.competitor(loser))
        or (drawn.has(id)
          and contest.outranks(contest.competitor(id), contest.competitor(loser), offers))
    }
  }
}

proof fn is_crowded_out_by(
  entries: Entries,
  loser: Id,
  drawn: IdSet,
  contest: Contest,
  offers: Offers,
  offered: IdSet,
) {
  require crowds_out(entries, offered, loser, drawn, contest, offers)
  claim is_crowded_out(entries, loser, drawn, contest, offers)
}

proof fn stays_crowded_out(
  entries: Entries,
  loser: Id,
  drawn: IdSet,
  more: IdSet,
  contest: Contest,
  offers: Offers,
) {
  require is_crowded_out(entries, loser, drawn, contest, offers)
  require every id: Id {
    if drawn.has(id) { more.has(id) }
  }

  claim is_crowded_out(entries, loser, more, contest, offers)
}

// Each competitor whose rank is below `next` was either drawn whole or crowded out, and no other
// has been drawn.
spec fn has_chosen(
  entries: Entries,
  drawn: IdSet,
  next: Int,
  contest: Contest,
  offers: Offers,
) -> Bool {
  opaque

  (every id: Id {
    is_offered = contest.is_on_screen(id) and rank(contest, id, offers) < next
    if drawn.has(id) {
      is_offered
    } else {
      not is_offered or is_crowded_out(entries, id, drawn, contest, offers)
    }
  }) and keeps_together(drawn, contest)
}

spec fn keeps_together(drawn: IdSet, contest: Contest) -> Bool {
  every id: Id {
    every other: Id {
      if drawn.has(id)
          and contest.is_on_screen(other)
          and contest.competitor(other) == contest.competitor(id) {
        drawn.has(other)
      }
    }
  }
}

proof fn all_have_turns(contest: Contest, offers: Offers) {
  claim every id: Id {
    turn = contest.turn(contest.competitor(id), offers.queue)
    if contest.is_on_screen(id) { 0 <= turn < max_objects }
  }

  prove every id: Id {
    if contest.is_on_screen(id) {
      0 <= contest.turn(contest.competitor(id), offers.queue) < max_objects
    }
  } by {
    has_a_turn(contest, offers.queue, id)
  }
}

// The ids of a kind whose turn hasn't come before this position in the queue.
spec fn is_waiting(
  waiting: IdSet,
  kind: IdSet,
  position: Int,
  contest: Contest,
  offers: Offers,
) -> Bool {
  every id: Id {
    waiting.has(id)
      == (kind.has(id) and contest.turn(contest.competitor(id), offers.queue) >= position)
  }
}

// Whose turn it is at a position in the queue: the competitor of the id that's there, unless that
// has had its turn already.
proof fn whose_turn(contest: Contest, offers: Offers, position: Int) {
  spec id = offers.queue[position]
  spec competitor = contest.competitor(id)

  require 0 <= position < max_objects

  claim every other: Id {
    if contest.is_on_screen(other) {
      (contest.turn(contest.competitor(other), offers.queue) == position)
        == (contest.is_on_screen(id)
          and contest.competitor(other) == competitor
          and contest.turn(competitor, offers.queue) >= position)
    }
  }
}

// One more rank has been offered a place. `ids` are those that have it, of which there may be none.
proof fn one_more_offer(
  entries: Entries,
  before: IdSet,
  after: IdSet,
  ids: IdSet,
  next: Int,
  contest: Contest,
  offers: Offers,
) {
  require has_chosen(entries, before, next, contest, offers)
  require every id: Id {
    ids.has(id) == (contest.is_on_screen(id) and rank(contest, id, offers) == next)
  }

  require every id: Id {
    after.has(id) == (before.has(id) or (ids.has(id) and entries.can_load(before.union(ids))))
  }

  claim has_chosen(entries, after, next + 1, contest, offers)

  all_have_turns(contest, offers)
  prove every id: Id {
    if is_crowded_out(entries, id, before, contest, offers) {
      is_crowded_out(entries, id, after, contest, offers)
    }
  } by {
    stays_crowded_out(entries, id, before, after, contest, offers)
  }

  prove every id: Id {
    if ids.has(id) and not after.has(id) { is_crowded_out(entries, id, after, contest, offers) }
  } by {
    whose_turn(contest, offers, contest.turn(contest.competitor(id), offers.queue))
    is_crowded_out_by(entries, id, after, contest, offers, before.union(ids))
  }
}
