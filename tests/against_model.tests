// Plays generated games through the package, and compares each frame with the model's.
import random
import sprites { Group, Id, Multiplexer, Object, ObjectError, Shape, Timing }
import ./generators { any_bad_frame, any_game, any_shape, change, regroup }
import ./model { Model, expect_frame }

fn refusal(edit multiplexer: Multiplexer, objects: [Object], shapes: [Shape]) -> ObjectError? {
  _ = multiplexer.draw(objects, shapes).left_out().size catch problem { return problem }
  none
}

fn play(seed: u64, frame_count: Int, has_groups: Bool = false) {
  var rng = random.new(seed)
  tallest = 1 + rng.below(32)
  var game = any_game(edit rng, tallest)
  var multiplexer = Multiplexer(game.timing), model = Model { timing: game.timing }
  for number in 0..frame_count {
    if has_groups and (number == 0 or rng.below(3) == 0) { regroup(edit rng, edit game.cast) }

    // The model isn't told of a frame that's refused, so any trace of it shows in the next.
    if rng.below(3) == 0 {
      (bad_objects, problem) = any_bad_frame(edit rng, game.shapes.size, has_groups)
      expect refusal(edit multiplexer, bad_objects, game.shapes) == problem
    }

    // Each frame has its objects in a new order, and some are away.
    rng.shuffle(edit game.cast)
    objects = game.cast[..64 - rng.below(1 + rng.below(65))]
    frame = multiplexer.draw(objects, game.shapes)
    expect_frame(frame, model.draw(objects, game.shapes), game.shapes, game.timing)

    // A game can also redraw a shape, which changes the height of objects that haven't changed.
    for edit object in game.cast { change(edit rng, edit object, game.shapes.size) }
    if rng.below(3) == 0 {
      game.shapes[rng.below(game.shapes.size)] = any_shape(edit rng, tallest)
    }
  }
}

test "each frame of a game is the model's" (seed: u64) { play(seed, frame_count: 5) }

test "each frame of a long game is the model's" { play(each(u64(1), 2, 3), frame_count: 60) }

test "each frame of a game with groups is the model's" (seed: u64) {
  play(seed, frame_count: 5, has_groups: true)
}

test "each frame of a long game with groups is the model's" {
  play(each(u64(1), 2, 3), frame_count: 60, has_groups: true)
}

test "a frame whose numbers are at the ends of their ranges is the model's" {
  most = u32.max_value()
  timing =
    each(Timing.uniform(1, most, most), Timing.uniform(most, most, most), Timing.uniform(1, 0, 0))
  var rng = random.new(1), objects = List<Object>()
  shapes = List.filled(255, Shape.parse("1")) + [Shape.parse("f123456789abcdef\n".repeat(32))]
  for x in [i16(-32_768), -16, -15, 0, 240, 255, 256, 32_767] {
    for y in [i16(-32_768), -32, -31, 0, 192, 223, 224, 32_767] {
      objects.push(Object { id: Id(objects.size), x, y, shape: 255, palette: 15 })
    }
  }

  group: Group? = each(none, 0, 63)
  for edit object in objects { object.group = group }
  rng.shuffle(edit objects)
  var multiplexer = Multiplexer(timing), model = Model { timing }
  for _ in 0..3 {
    expect_frame(multiplexer.draw(objects, shapes), model.draw(objects, shapes), shapes, timing)
  }
}
