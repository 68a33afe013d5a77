// What must never happen to a game. These claims are about the real `draw`, and are worded without
// `outranks`, so that a mistake in that rule can't hide here too.
part of sprites

fn Multiplexer.draw_harmlessly(edit self, objects: [Object], shapes: [Shape]) -> List<Id>
    fails ObjectError {
  spec waits = (old @planner.turns).waits
  spec was_on_screen = old @planner.on_screen
  spec timing = old @planner.entries.timing
  spec on_screen = objects.filter(object => object.is_on_screen(shapes))
  spec essential = on_screen.filter(object => is_tied_to_essential(object, objects))
  spec urgent = urgent_of(objects, shapes, waits, was_on_screen)

  // A group is never drawn with a part missing, unless the frame lists it as too big.
  claim if succeeds {
    every missing in objects {
      every part in drawn_of(objects, shapes, result) {
        if result.has(missing.id) and missing.group is some(group) and part.group == group {
          @frame.too_big().has(group)
        }
      }
    }
  }

  // An ordinary group is never left out just for the essential objects, unless it's listed.
  claim if succeeds {
    contest = @planner.contest(objects, shapes)
    drawn = drawn_of(objects, shapes, result)
    every missing in objects {
      if result.has(missing.id)
          and missing.group is some(group)
          and not has_essential_part(objects, group)
          and not @frame.too_big().has(group) {
        has_room(
          essential_among(drawn, objects, @frame.too_big()) + contest.parts(group),
          shapes,
          timing,
        )
      }
    }
  }

  // Nothing flickers if there's room for everything.
  claim if succeeds and has_room(on_screen, shapes, timing) { result == [] }

  // However many ordinary objects there are, no essential one flickers if those alone have room.
  claim if succeeds and has_room(essential, shapes, timing) {
    every object in essential { not result.has(object.id) }
  }

  // However many others there are, a newcomer is drawn at once if there's room for just the objects
  // that are new, essential or waiting, with the rest of their groups.
  claim if succeeds and has_room(urgent, shapes, timing) {
    every id in result { was_on_screen.has(id) }
  }

  // Of two objects on the same lines that have no group, an essential one never loses to an
  // ordinary one. If they're of one kind, neither loses to one that has been hidden for less time.
  claim if succeeds {
    every loser in objects {
      every winner in drawn_of(objects, shapes, result) {
        if result.has(loser.id) and are_level_singles(loser, winner, shapes) {
          if loser.is_essential == winner.is_essential {
            waits[loser.id] <= waits[winner.id]
          } else {
            winner.is_essential
          }
        }
      }
    }
  }

  // The same goes for two groups on the same lines that aren't too big, where a group has been
  // hidden for as long as the longest of its parts on the screen.
  claim if succeeds {
    contest = @planner.contest(objects, shapes)
    every loser in objects {
      every winner in drawn_of(objects, shapes, result) {
        if result.has(loser.id)
            and loser.group is some(lost)
            and winner.group is some(won)
            and are_level_groups(contest, lost, won) {
          deserves_to_win(contest, won, lost, waits)
        }
      }
    }
  }

  // Of two such objects or groups that are of one kind, a newcomer only loses to another newcomer,
  // or to one that has been hidden longer.
  claim if succeeds {
    contest = @planner.contest(objects, shapes)
    every loser in objects {
      every winner in drawn_of(objects, shapes, result) {
        if result.has(loser.id) and not was_on_screen.has(loser.id) {
          has_a_head_start(loser, winner, contest, waits, was_on_screen)
        }
      }
    }
  }

  // Nobody starves, however many newcomers there are. If nothing is essential and the vertical
  // blank can load every slot, each frame that an object is left out of leaves it fewer rivals, and
  // eight fewer if there are no groups. It starts with at most 63, so that can't happen 64 frames
  // running, or eight without groups.
  claim if succeeds and all_have_a_chance(objects, timing) {
    every id in result {
      0 <= rivals(id, @planner.turns) <= rivals(id, old @planner.turns) - least_gain(objects)
    }
  }

  spec turns = @planner.turns
  left_out = copy @draw(objects, shapes).left_out()
  spec contest = @planner.contest(objects, shapes)
  spec offers = @planner.offers
  spec newcomers = @planner.on_screen.without(was_on_screen)
  spec drawn = drawn_of(objects, shapes, left_out)
  proof {
    every_plan_takes_room(@frame.writes(), drawn, shapes, timing)
    no_part_is_missing(contest, left_out)
    essential_are_as_listed(contest, left_out, @frame.too_big())

    prove every id in left_out { not has_room(on_screen, shapes, timing) } by {
      is_among(id, on_screen, contest, left_out, offers)
    }

    if has_room(essential, shapes, timing) { essential_are_drawn(contest, left_out, offers) }

    prove every loser in objects {
      every winner in drawn {
        if left_out.has(loser.id) and are_level_singles(loser, winner, shapes) {
          if loser.is_essential == winner.is_essential {
            turns.waits[loser.id] <= turns.waits[winner.id]
          } else {
            winner.is_essential
          }
        }
      }
    } by {
      single_loses_fairly(loser, winner, contest, left_out, offers, turns, newcomers)
    }

    prove every loser in objects {
      every winner in drawn {
        if left_out.has(loser.id)
            and loser.group is some(lost)
            and winner.group is some(won)
            and are_level_groups(contest, lost, won) {
          deserves_to_win(contest, won, lost, turns.waits)
        }
      }
    } by {
      if loser.group is some(one) and winner.group is some(other) {
        group_loses_fairly(loser, winner, one, other, contest, left_out, offers, turns, newcomers)
      }
    }

    if has_room(urgent, shapes, timing) {
      prove every id in left_out { was_on_screen.has(id) } by {
        if newcomers.has(id) {
          newcomer_has_no_room(id, contest, left_out, offers, turns, newcomers, was_on_screen)
        }
      }
    }

    prove every loser in objects {
      every winner in drawn {
        if left_out.has(loser.id) and not was_on_screen.has(loser.id) {
          has_a_head_start(loser, winner, contest, waits, was_on_screen)
        }
      }
    } by {
      newcomer_loses_fairly(
        loser, winner, contest, left_out, offers, turns, newcomers, was_on_screen,
      )
    }

    if all_have_a_chance(objects, timing) {
      prove every id in left_out {
        0 <= rivals(id, @planner.turns) <= rivals(id, turns) - least_gain(objects)
      } by {
        sheds_rivals(id, contest, left_out, offers, turns, @planner.turns, newcomers)
      }
    }
  }

  left_out
}

// `draw` changes just what `advance` does, so each claim on that one is true of both.
fn Multiplexer.draw_beside(edit self, edit twin: Multiplexer, objects: [Object], shapes: [Shape]) {
  proved require identical(self, twin)
  claim identical(self, twin)

  _ = @draw(objects, shapes).left_out().size catch _ { 0 }
  twin.advance(objects, shapes) catch _ {}
}

spec fn all_have_a_chance(objects: [Object], timing: Timing) -> Bool {
  timing.writes_on(0) >= hardware.registers_per_slot * slot_count
    and every object in objects { not object.is_essential }
}

// The number of other ids that have waited at least as long. The queue is sorted by wait, so they
// and this one are at its front.
spec fn rivals(id: Id, turns: Turns) -> Int {
  (turns.queue.find_where(other => turns.waits[other] < turns.waits[id]) else max_objects) - 1
}

spec fn least_gain(objects: [Object]) -> Int {
  if objects.all(object => object.group is none) { slot_count } else { 1 }
}

// It's marked essential, or has the group of an object that is.
spec fn is_tied_to_essential(object: Object, objects: [Object]) -> Bool {
  object.is_essential or any other in objects {
    other.is_essential and other.group is not none and other.group == object.group
  }
}

// Those that are marked essential, or are in a group that has an essential part and isn't listed.
spec fn essential_among(drawn: [Object], objects: [Object], listed: [Group]) -> [Object] {
  drawn.filter(
    object => object.is_essential
      or (object.group is some(group)
        and has_essential_part(objects, group)
        and not listed.has(group))
  )
}

spec fn urgent_of(
  objects: [Object],
  shapes: [Shape],
  waits: Waits,
  was_on_screen: IdSet,
) -> [Object] {
  objects
    .filter(object => object.is_on_screen(shapes))
    .filter(object => is_tied_to_urgent(object, objects, shapes, waits, was_on_screen))
}

// It, or a part of its group, is essential, or is on the screen and either new or waiting.
spec fn is_tied_to_urgent(
  object: Object,
  objects: [Object],
  shapes: [Shape],
  waits: Waits,
  was_on_screen: IdSet,
) -> Bool {
  any other in objects {
    (other == object or (other.group is not none and other.group == object.group))
      and (other.is_essential
        or (other.is_on_screen(shapes)
          and (waits[other.id] > 0 or not was_on_screen.has(other.id))))
  }
}

spec fn are_level_singles(one: Object, other: Object, shapes: [Shape]) -> Bool {
  one.group is none and other.group is none and rows_of(one, shapes) == rows_of(other, shapes)
}

// Neither is too big, and their parts on the screen match in y and height.
spec fn are_level_groups(contest: Contest, one: Group, other: Group) -> Bool {
  not contest.is_too_big(one)
    and not contest.is_too_big(other)
    and is_permutation(
      contest.parts(one).map(part => rows_of(part, contest.shapes)),
      contest.parts(other).map(part => rows_of(part, contest.shapes)),
    )
}

spec fn deserves_to_win(contest: Contest, won: Group, lost: Group, waits: Waits) -> Bool {
  is_essential = has_essential_part(contest.objects, won)
  if is_essential != has_essential_part(contest.objects, lost) { return is_essential }
  any longest in contest.parts(won) {
    every part in contest.parts(lost) { waits[part.id] <= waits[longest.id] }
  }
}

// If the winner is the newcomer's equal, it's new too or has waited longer.
spec fn has_a_head_start(
  newcomer: Object,
  winner: Object,
  contest: Contest,
  waits: Waits,
  was_on_screen: IdSet,
) -> Bool {
  if are_level_singles(newcomer, winner, contest.shapes)
      and newcomer.is_essential == winner.is_essential {
    return not was_on_screen.has(winner.id) or waits[newcomer.id] < waits[winner.id]
  }

  if newcomer.group is some(lost)
      and winner.group is some(won)
      and are_level_groups(contest, lost, won)
      and has_essential_part(contest.objects, lost) == has_essential_part(contest.objects, won) {
    return any first in contest.parts(won) {
      not was_on_screen.has(first.id)
        or every part in contest.parts(lost) { waits[part.id] < waits[first.id] }
    }
  }

  true
}
