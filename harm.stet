// What must never happen to a game. These claims are about the real `draw`, and are worded without
// `outranks`, so that a mistake in that rule can't hide here too.
part of sprites

fn Multiplexer.draw_harmlessly(edit self, objects: [Object], shapes: [Shape]) -> List<Id>
    fails ObjectError {
  spec waits = (old @planner.turns).waits
  spec timing = old @planner.timing
  spec on_screen = objects.filter(object => object.is_on_screen(shapes))

  // Nothing flickers if there's room for everything.
  claim if succeeds and has_room(on_screen, shapes, timing) { result == [] }

  // However many ordinary objects there are, no essential one flickers if those alone have room.
  claim if succeeds and has_room(on_screen.filter(object => object.is_essential), shapes, timing) {
    every object in objects {
      if object.is_essential { not result.has(object.id) }
    }
  }

  // Of two objects on the same lines, an essential one never loses to an ordinary one. If they're
  // of one kind, neither loses to one that has been hidden for less time.
  claim if succeeds {
    every loser in objects {
      every winner in drawn_of(objects, shapes, result) {
        if result.has(loser.id) and rows_of(loser, shapes) == rows_of(winner, shapes) {
          if loser.is_essential == winner.is_essential {
            waits[loser.id] <= waits[winner.id]
          } else {
            winner.is_essential
          }
        }
      }
    }
  }

  // Nobody starves. If nothing is essential and the vertical blank can load every slot, each frame
  // that an object is left out of takes it eight places up the queue. That has only 64 places, so
  // it can't happen eight frames running.
  claim if succeeds and all_have_a_chance(objects, timing) {
    every id in result {
      place(@planner.turns.queue, id) <= place((old @planner.turns).queue, id) - slot_count
    }
  }

  spec turns = @planner.turns
  left_out = copy @draw(objects, shapes).left_out()
  spec drawn = drawn_of(objects, shapes, left_out)
  proof {
    every_plan_takes_room(@frame.writes(), drawn, shapes, timing)

    prove every loser in objects {
      if left_out.has(loser.id) { not has_room(on_screen, shapes, timing) }
    } by {
      is_among(loser, objects, shapes, left_out, turns, timing, false)
    }

    prove every loser in objects {
      if left_out.has(loser.id) and loser.is_essential {
        not has_room(on_screen.filter(object => object.is_essential), shapes, timing)
      }
    } by {
      is_among(loser, objects, shapes, left_out, turns, timing, true)
    }

    prove every loser in objects {
      every winner in drawn {
        if left_out.has(loser.id) and rows_of(loser, shapes) == rows_of(winner, shapes) {
          outranks(winner, loser, turns)
        }
      }
    } by {
      could_swap(loser, winner, drawn, shapes, turns, timing)
    }

    if all_have_a_chance(objects, timing) {
      drawn_have_their_own_ids(objects, shapes, left_out)
      prove every loser in objects {
        if left_out.has(loser.id) {
          place(@planner.turns.queue, loser.id) <= place(turns.queue, loser.id) - slot_count
        }
      } by {
        if with_its_betters(loser, drawn, turns).size <= slot_count {
          eight_have_room(with_its_betters(loser, drawn, turns), shapes, timing)
        }

        moves_up(loser, drawn, left_out, turns, @planner.turns)
      }
    }

    if left_out.size > 0 { prove left_out.has(left_out[0]) }
  }

  left_out
}

// `draw` changes just what `advance` does, so each claim on that one is true of both.
fn Multiplexer.draw_beside(edit self, edit twin: Multiplexer, objects: [Object], shapes: [Shape]) {
  proved require identical(self, twin)
  claim identical(self, twin)

  _ = @draw(objects, shapes).left_out().size catch _ { 0 }
  twin.advance(objects, shapes) catch _ {}
}

spec fn all_have_a_chance(objects: [Object], timing: Timing) -> Bool {
  timing.writes_on(0) >= hardware.registers_per_slot * slot_count
    and every object in objects { not object.is_essential }
}

// A loser and its betters are among the objects on the screen, and are all essential if it is.
proof fn is_among(
  loser: Object,
  objects: [Object],
  shapes: [Shape],
  left_out: [Id],
  turns: Turns,
  timing: Timing,
  only_essential: Bool,
) {
  spec on_screen = objects.filter(object => object.is_on_screen(shapes))
  spec all = if only_essential {
    on_screen.filter(object => object.is_essential)
  } else {
    on_screen
  }

  spec drawn = drawn_of(objects, shapes, left_out)
  spec offered = with_its_betters(loser, drawn, turns)

  require are_valid(objects, shapes),
    objects.has(loser),
    loser.is_on_screen(shapes),
    left_out.has(loser.id)
  require loser.is_essential or not only_essential, has_room(all, shapes, timing)

  claim has_room(offered, shapes, timing)

  prove drawn.all_distinct(object => object)
  prove offered.all_distinct(object => object)
  prove every object in offered { all.has(object) }
  prove every end in 0..=screen_height {
    every first in 0..=end {
      count_in_band(offered, shapes, first, end) <= count_in_band(all, shapes, first, end)
    }
  } by {
    count_of_some(offered, all, object => object.top() < end and object.bottom(shapes) >= first)
  }
}

// A loser could have had the place of a winner on the same lines that isn't one of its betters.
proof fn could_swap(
  loser: Object,
  winner: Object,
  drawn: [Object],
  shapes: [Shape],
  turns: Turns,
  timing: Timing,
) {
  spec offered = with_its_betters(loser, drawn, turns)

  require has_room(drawn, shapes, timing), drawn.has(winner), not outranks(winner, loser, turns)
  require rows_of(loser, shapes) == rows_of(winner, shapes)

  claim has_room(offered, shapes, timing)

  // In each band, the loser counts just where the winner did.
  prove every end in 0..=screen_height {
    every first in 0..=end {
      count_in_band(offered, shapes, first, end) <= count_in_band(drawn, shapes, first, end)
    }
  }
}

proof fn eight_have_room(objects: [Object], shapes: [Shape], timing: Timing) {
  require objects.size <= slot_count,
    timing.writes_on(0) >= hardware.registers_per_slot * slot_count
  claim has_room(objects, shapes, timing)
}

proof fn drawn_have_their_own_ids(objects: [Object], shapes: [Shape], left_out: [Id]) {
  require are_valid(objects, shapes)
  claim drawn_of(objects, shapes, left_out).all_distinct(object => object.id)
}

// A loser passes each of its betters, and nobody passes it.
proof fn moves_up(loser: Object, drawn: [Object], left_out: [Id], before: Turns, after: Turns) {
  spec betters = drawn.filter(other => outranks(other, loser, before))

  require takes_turns(before, after, drawn, left_out), left_out.has(loser.id)
  require drawn.all_distinct(object => object.id), not loser.is_essential
  require every object in drawn { not object.is_essential and object.id != loser.id }

  claim place(after.queue, loser.id) + betters.size <= place(before.queue, loser.id)

  places_match(before.queue)
  places_match(after.queue)
  still_ahead = after.queue[..place(after.queue, loser.id)]
  passed = betters.map(object => object.id)
  prove every id in still_ahead {
    after.waits[id] > 0 and place(before.queue, id) < place(before.queue, loser.id)
  }

  pigeonhole_in_range(
    still_ahead + passed,
    id => place(before.queue, id),
    0,
    place(before.queue, loser.id),
  )
}
