// What's known of any frame that `draw` accepts, as one value. This is only for proofs.
part of sprites

internal spec type Outcome {
  // What the game gave.
  objects: List<Object>,
  shapes: List<Shape>,
  timing: Timing,

  // What the frame told it: who was left out, and which groups were too big.
  left_out: List<Id>,
  listed: List<Group>,

  // What the multiplexer remembered, and the turns that it was left with.
  was_on_screen: IdSet,
  before: Turns,
  after: Turns,

  // What the planner worked out on the way.
  too_big: GroupSet,
  newcomers: IdSet,
  offers: Offers,
}
  claim are_valid(@objects, @shapes)
  claim every id in @left_out { @contest().is_on_screen(id) }
  claim has_room(@drawn(), @shapes, @timing)
  claim @contest().is_judged_by(@drawn()) and @contest().is_list_of_too_big(@listed)
  claim @contest().splits_nobody(@left_out)
  claim @contest().has_no_room_for(@left_out, @drawn(), @offers)
  claim are_the_newcomers(@newcomers, @contest(), @was_on_screen)
  claim @contest().is_offered_by(@offers, @before, @newcomers)
  claim takes_turns(@before, @after, @newcomers, @drawn(), @left_out)

spec fn Outcome.contest(self) -> Contest {
  Contest { objects: @objects, shapes: @shapes, timing: @timing, too_big: @too_big }
}

spec fn Outcome.on_screen(self) -> [Object] {
  @objects.filter(object => object.is_on_screen(@shapes))
}

spec fn Outcome.drawn(self) -> [Object] { drawn_of(@objects, @shapes, @left_out) }

spec fn Outcome.leaves_out(self, object: Object) -> Bool {
  @objects.has(object) and @left_out.has(object.id)
}

spec fn are_the_newcomers(newcomers: IdSet, contest: Contest, was_on_screen: IdSet) -> Bool {
  every id: Id {
    newcomers.has(id) == (contest.is_on_screen(id) and not was_on_screen.has(id))
  }
}

// Every frame that the real `draw` accepts has an outcome. So what's proved of all outcomes is true
// of all games. It's optional only because a ProofOnly needs a simple value that can stand in.
fn Multiplexer.outcome(edit self, objects: [Object], shapes: [Shape]) -> ProofOnly<Outcome?>
    fails ObjectError {
  claim fails == not are_valid(objects, shapes)
  claim if succeeds {
    result is some(frame)
      and frame.objects == objects
      and frame.shapes == shapes
      and frame.timing == old @planner.entries.timing
      and frame.left_out == @frame.left_out()
      and frame.listed == @frame.too_big()
      and frame.was_on_screen == old @planner.on_screen
      and frame.before == old @planner.turns
      and frame.after == @planner.turns
      and frame.contest() == @planner.contest(objects, shapes)
  }

  claim if succeeds {
    every id: Id {
      @planner.on_screen.has(id) == @planner.contest(objects, shapes).is_on_screen(id)
    }
  }

  claim @planner.entries.timing == old @planner.entries.timing

  spec was = @planner
  left_out = copy @draw(objects, shapes).left_out()
  spec timing = was.entries.timing
  proof every_plan_takes_room(@frame.writes(), drawn_of(objects, shapes, left_out), shapes, timing)
  spec frame = Outcome {
    objects,
    shapes,
    timing,
    left_out,
    listed: @frame.too_big(),
    was_on_screen: was.on_screen,
    before: was.turns,
    after: @planner.turns,
    too_big: @planner.too_big,
    newcomers: @planner.on_screen.without(was.on_screen),
    offers: @planner.offers,
  }

  proof_only(some(frame))
}

// `draw` changes just what `advance` does, so each claim on that one is true of both.
fn Multiplexer.draw_beside(edit self, edit twin: Multiplexer, objects: [Object], shapes: [Shape]) {
  proved require identical(self, twin)
  claim identical(self, twin)

  _ = @draw(objects, shapes).left_out().size catch _ { 0 }
  twin.advance(objects, shapes) catch _ {}
}
