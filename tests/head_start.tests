// Compares the newcomers' head start with two rules that the package doesn't have: no head start at
// all, and one that goes to the very front. Both are made from the model's steps.
import random
import sprites { Multiplexer, Object, Shape }
import ./generators { any_game, change, regroup }
import ./model { Model, Outcome, expect_frame, place }

// Offers places in the order of the queue alone, whatever the waits are. So newcomers get no head
// start, unless the caller has moved them up, and then they go before everything of their kind.
fn draw_in_queue_order(edit model: Model, objects: [Object], shapes: [Shape]) -> Outcome {
  outcome = Model { ..model, waits: List.filled(64, 0) }.choose(objects, shapes)
  model.record(outcome)
  outcome
}

test "the head start changes nothing if nothing comes on after the first frame" (seed: u64) {
  var rng = random.new(seed), game = any_game(edit rng)
  var multiplexer = Multiplexer(game.timing), model = Model { timing: game.timing }
  for _ in 0..6 {
    if rng.below(3) == 0 { regroup(edit rng, edit game.cast) }
    rng.shuffle(edit game.cast)
    game.cast.truncate(max(game.cast.size - rng.below(6), 0))
    expected = draw_in_queue_order(edit model, game.cast, game.shapes)
    expect_frame(multiplexer.draw(game.cast, game.shapes), expected, game.shapes, game.timing)

    game.cast.retain(object => place(object, game.shapes) is not none)
    for edit object in game.cast { change(edit rng, edit object, game.shapes.size) }
  }
}

test "newcomers go to the very front, until that would beat one hidden longer" (seed: u64) {
  var rng = random.new(seed), game = any_game(edit rng)
  game.cast.truncate(9 + rng.below(30))
  var multiplexer = Multiplexer(game.timing), model = Model { timing: game.timing }
  for _ in 0..12 {
    if rng.below(3) == 0 { regroup(edit rng, edit game.cast) }
    objects = game.cast.filter(_ => rng.below(8) > 0)
    before = model
    model.move_newcomers_up(objects, game.shapes)
    Outcome { drawn, left_out, too_big } = draw_in_queue_order(edit model, objects, game.shapes)
    frame = multiplexer.draw(objects, game.shapes)
    if frame.left_out() == left_out { continue }

    // The package must have saved an object from a competitor with a newcomer and a shorter wait.
    on_screen = objects
      .filter(object => not (object.group is some(group) and too_big.has(group)))
      .filter_map(object => place(object, game.shapes))
    saved =
      objects.filter(object => left_out.has(object.id) and not frame.left_out().has(object.id))
    newcomers = drawn.filter(placed => not before.last_on_screen.has(placed.object.id))
    expect saved.any(object => newcomers.any(new => {
      before.wait_of(new.object, on_screen) < before.wait_of(object, on_screen)
    }))

    return
  }
}
