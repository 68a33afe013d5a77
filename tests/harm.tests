// What must never happen in a generated game. These tests don't ask the model who should be drawn,
// so a mistake that it shares with the package can't hide here too. One borrows its `place`, just
// to tell which objects are on the screen.
import random
import sprites { Frame, Group, Id, Multiplexer, Object, Shape, Timing }
import ./generators { any_cast, any_game, regroup }
import ./helpers
import ./model { place }

// In both of these, the vertical blank can load every slot.
const one_write_a_line = Timing.uniform(write_cycles: 8, line_cycles: 8, blank_cycles: 256)
const only_the_blank = Timing.uniform(write_cycles: 8, line_cycles: 0, blank_cycles: 256)

// Counts how many frames running each object has been left out of. One that's away keeps its count.
fn count_waits(edit waits: [Int; 64], objects: [Object], frame: Frame) {
  for object in objects {
    waits[object.id] = if frame.left_out().has(object.id) { waits[object.id] + 1 } else { 0 }
  }
}

test "ordinary objects make no difference to the essential ones" (seed: u64) {
  var rng = random.new(seed)
  game = any_game(edit rng)
  essential = game.cast.filter(object => object.is_essential)

  var crowded = Multiplexer(game.timing), alone = Multiplexer(game.timing)
  for _ in 0..4 {
    expect crowded.draw(game.cast, game.shapes).left_out().filter(id => game.cast[id].is_essential)
      == alone.draw(essential, game.shapes).left_out()
  }
}

test "in a moving crowd of 64 equals, nobody is hidden for eight frames running" (seed: u64) {
  var rng = random.new(seed), game = any_game(edit rng)
  var multiplexer = Multiplexer(one_write_a_line), waits = [0; 64]
  for _ in 0..12 {
    for edit object in game.cast {
      object = Object { ..object, x: 0, y: i16(rng.below(20)), is_essential: false }
    }

    count_waits(edit waits, game.cast, multiplexer.draw(game.cast, game.shapes))
    expect waits.all(wait => wait < 8)
  }
}

test "a row of n is each drawn in eight of n frames, whatever came before" (seed: u64) {
  var rng = random.new(seed), game = any_game(edit rng)
  var multiplexer = Multiplexer(one_write_a_line), times_hidden = [0; 64]
  for _ in 0..rng.below(12) {
    rng.shuffle(edit game.cast)
    _ = multiplexer.draw(game.cast[..rng.below(65)], game.shapes).left_out().size
  }

  row = game.cast[..9 + rng.below(56)].map(object => Object { id: object.id, x: 0, y: 100 })
  dot = Shape.parse("1")
  for _ in 0..row.size {
    for id in multiplexer.draw(row, [dot]).left_out() { times_hidden[id] += 1 }
  }

  expect row.all(object => times_hidden[object.id] == row.size - 8)
}

test "a group that's too big makes no difference, and any other is never in pieces" (seed: u64) {
  var rng = random.new(seed), game = any_game(edit rng)
  var multiplexer = Multiplexer(game.timing), twin = Multiplexer(game.timing)
  for _ in 0..4 {
    regroup(edit rng, edit game.cast)
    frame = multiplexer.draw(game.cast, game.shapes)
    disbanded = game.cast.map(object => {
      is_too_big = object.group is some(group) and frame.too_big().has(group)
      Object { ..object, group: if is_too_big { none } else { object.group } }
    })

    twin_frame = twin.draw(disbanded, game.shapes)
    expect twin_frame.writes() == frame.writes() and twin_frame.left_out() == frame.left_out()
    expect twin_frame.too_big() == []

    for id in frame.left_out() {
      group = disbanded[id].group else continue
      parts = game.cast.filter(part => part.group == group and place(part, game.shapes) is not none)
      expect parts.all(part => frame.left_out().has(part.id))
    }
  }
}

test "a group is listed just if it can't be drawn, beside the essential objects if it's ordinary" (
  seed: u64,
) {
  var rng = random.new(seed), game = any_game(edit rng)
  var multiplexer = Multiplexer(game.timing), trial = Multiplexer(game.timing)
  for _ in 0..3 {
    regroup(edit rng, edit game.cast)
    frame = multiplexer.draw(game.cast, game.shapes)
    marked = game.cast.filter(object => object.is_essential).filter_map(object => object.group)
    essential = game.cast.filter(
      object => not frame.left_out().has(object.id)
        and (object.is_essential
          or (object.group is some(group) and marked.has(group) and not frame.too_big().has(group)))
    )

    // Each group is tried in a frame that has no groups and nothing else.
    for group in Set.of(game.cast.filter_map(object => object.group)) {
      parts = game.cast.filter(object => object.group == group)
      tried = if marked.has(group) { parts } else { parts + essential }
      loose = tried.map(object => Object { ..object, group: none })
      expect frame.too_big().has(group) == (trial.draw(loose, game.shapes).left_out() != [])
    }
  }
}

test "two matching groups flicker equally in a crowd, though their numbers change" (seed: u64) {
  var rng = random.new(seed)
  shapes = [Shape.parse("1\n".repeat(16)), Shape.parse("1\n".repeat(32))]
  var multiplexer = Multiplexer(one_write_a_line)
  var cast = any_cast(edit rng, shapes.size), extra_losses = 0
  rng.shuffle(edit cast)
  size = 1 + rng.below(8)
  for _ in 0..20 {
    regroup(edit rng, edit cast)
    free = List
      .filled_by(64, group => Group(group))
      .filter(group => cast.all(object => object.group != group))
    if free.size < 2 { continue }

    is_essential = rng.below(4) == 0
    for n in 0..size {
      part = Object { id: 0, x: 0, y: i16(rng.below(40)), shape: u8(rng.below(2)), is_essential }
      cast[n] = Object { ..part, id: cast[n].id, group: free[0] }
      cast[size + n] = Object { ..part, id: cast[size + n].id, group: free[1] }
    }

    frame = multiplexer.draw(cast, shapes)
    is_too_big = frame.too_big().has(free[0])
    expect frame.too_big().has(free[1]) == is_too_big and not (is_too_big and is_essential)

    // Their parts take turns by themselves in such a frame, so the count starts again after it.
    if is_too_big {
      extra_losses = 0
      continue
    }

    left_out = frame.left_out()
    extra_losses += Int(left_out.has(cast[0].id)) - Int(left_out.has(cast[size].id))
    expect -1 <= extra_losses <= 1
  }
}

test "however a crowd is regrouped, nobody is hidden for 64 frames running" (seed: u64) {
  var rng = random.new(seed)
  shapes = [helpers.solid(32)]
  var cast = helpers.row(64), waits = [0; 64]
  var multiplexer = Multiplexer(only_the_blank)
  for _ in 0..70 {
    regroup(edit rng, edit cast)
    count_waits(edit waits, cast, multiplexer.draw(cast, shapes))
    expect waits.all(wait => wait < 64)
  }
}

test "no stream of newcomers hides an object for 8 frames running, or 64 with groups" (seed: u64) {
  (has_groups, limit) = each((false, 8), (true, 64))
  var rng = random.new(seed)
  shapes = [helpers.solid(32)]
  var cast = helpers.row(64), waits = [0; 64]
  var multiplexer = Multiplexer(only_the_blank)
  rng.shuffle(edit cast)
  staying = 1 + rng.below(48)
  for number in 0..limit + 12 {
    if has_groups { regroup(edit rng, edit cast) }

    // The rest come in two halves, so at least eight are new in every frame.
    var objects = copy cast[..staying]
    for at in staying + number % 2..64 by 2 { objects.push(cast[at]) }

    count_waits(edit waits, objects, multiplexer.draw(objects, shapes))
    expect waits.all(wait => wait < limit)
  }
}

test "in a scene of sixty with a little flicker, sparks are missed less often than the rest" {
  var rng = random.new(1), sparks_missed = 0, others_missed = 0
  shapes = [helpers.solid(16)]
  var multiplexer = Multiplexer(helpers.timing)
  var cast = List.filled_by(59, id => Object { id: Id(id), x: 0, y: i16(rng.below(208)) })
  for number in 0..400 {
    for edit object in cast { object.y = i16((object.y + rng.below(5) - 2).floor_mod(208)) }
    spark = Object { id: Id(60 + number % 4), x: 0, y: i16(rng.below(208)) }
    for id in multiplexer.draw(cast + [spark], shapes).left_out() {
      if id == spark.id { sparks_missed += 1 } else { others_missed += 1 }
    }
  }

  expect sparks_missed * cast.size < others_missed
}
