// Plays generated games through the package, and compares each frame with a slow, plain model. The
// model shares no code or numbers with the package, and doesn't schedule anything.
import random
import sprites {
  Frame, Group, Id, Multiplexer, Object, ObjectError, Palette, Picture, Shape, Timing, WriteCycles,
}

// An object that has a pixel on the screen, where it covers the lines top..bottom.
data Placed { object: Object, top: Int, bottom: Int }

fn place(object: Object, shapes: [Shape]) -> Placed? {
  shape = shapes[object.shape]
  top = max(Int(object.y), 0)
  bottom = min(object.y + shape.height, 224)
  for y in top..bottom {
    for column, pixel in shape.rows[y - object.y] {
      if pixel != 0 and 0 <= object.x + column < 256 { return Placed { object, top, bottom } }
    }
  }

  none
}

// Looks for a reason that no plan at all could load these objects. Before line `first`, loads can
// only begin in the eight empty slots and in those that have come free. Every other object that
// starts by line `last` needs its four writes within first..=last.
fn is_impossible(objects: [Placed], writes_before: [Int]) -> Bool {
  tops = objects.map(placed => placed.top).sorted()
  bottoms = objects.map(placed => placed.bottom).sorted()
  for position, last in tops {
    started = position + 1
    if 4 * started > writes_before[last + 1] { return true }
    for freed, first in bottoms[..max(started - 8, 0)] {
      if 4 * (started - 8 - freed) > writes_before[last + 1] - writes_before[first] { return true }
    }
  }

  false
}

// Where a newcomer is offered its place. The package's rule is `among_ties`, and the others are
// there to compare it with.
type HeadStart = no_start | among_ties | very_front

type Model {
  head_start: HeadStart = :among_ties,
  queue: List<Int> = List.filled_by(64, id => id),
  waits: List<Int> = List.filled(64, 0),
  last_on_screen: List<Int> = [],
}

// The drawn objects are listed from the top down.
data Outcome { drawn: List<Placed>, left_out: List<Id>, too_big: List<Group> }

fn Model.choose(edit self, objects: [Object], shapes: [Shape], timing: Timing) -> Outcome {
  var writes_before: List<Int> = [0]
  for line, cycles in timing.spare_cycles {
    writes_before.push(writes_before[line] + cycles / timing.write_cycles)
  }

  // The newcomers move to the front of the queue, but the one hidden longest still wins.
  var on_screen = objects.filter_map(object => place(object, shapes))
  ids = on_screen.map(placed => Int(placed.object.id))
  newcomers = @queue.filter(id => ids.has(id) and not @last_on_screen.has(id))
  if @head_start != :no_start {
    @queue = newcomers + @queue.filter(id => not newcomers.has(id))
  }

  @last_on_screen = ids
  var outcome = Outcome { drawn: [], left_out: [], too_big: [] }
  for is_essential in [true, false] {
    // Each group of this kind is either disbanded, or gives its kind to all of its parts. Nothing
    // has been drawn when the essential ones are judged, and only essential objects for the rest.
    for group in Set.of(objects.filter_map(object => object.group)) {
      if objects.any(part => part.group == group and part.is_essential) != is_essential { continue }
      parts = on_screen.filter(placed => placed.object.group == group)
      is_too_big = is_impossible(outcome.drawn + parts, writes_before)
      if is_too_big { outcome.too_big.push(group) }
      for edit placed in on_screen {
        if placed.object.group != group { continue }
        if is_too_big {
          placed.object.group = none
        } else {
          placed.object.is_essential = is_essential
        }
      }
    }

    entrants = on_screen.filter(placed => placed.object.is_essential == is_essential)
    @offer_places(entrants, writes_before, edit outcome)
  }

  for id in outcome.left_out { @waits[id] += 1 }
  for placed in outcome.drawn { @waits[placed.object.id] = 0 }
  @queue.sort_by(id => -@waits[id])
  outcome.drawn.sort_by(placed => (placed.object.y, placed.object.id))
  outcome.left_out.sort()
  outcome.too_big.sort()
  outcome
}

fn Model.offer_places(self, entrants: [Placed], writes_before: [Int], edit outcome: Outcome) {
  ranked = entrants.sorted_by(placed => {
    position = @queue.find(placed.object.id) else panic("every id is queued")
    wait = if @head_start == :among_ties { @wait_of(placed.object, entrants) } else { 0 }
    (-wait, position)
  })

  for position, placed in ranked {
    group = placed.object.group
    if group is not none and ranked[..position].any(other => other.object.group == group) {
      continue
    }

    offered = if group is none {
      [placed]
    } else {
      ranked.filter(other => other.object.group == group)
    }

    if is_impossible(outcome.drawn + offered, writes_before) {
      outcome.left_out += offered.map(part => part.object.id)
    } else {
      outcome.drawn += offered
    }
  }
}

// A part has been hidden for as long as the longest of its group's on the screen.
fn Model.wait_of(self, object: Object, on_screen: [Placed]) -> Int {
  var wait = @waits[object.id]
  for Placed { object: other, .. } in on_screen {
    if object.group is not none and other.group == object.group {
      wait = max(wait, @waits[other.id])
    }
  }

  wait
}

// Paints each object whole, with no slots and no beam.
fn paint(drawn: [Placed], shapes: [Shape]) -> Picture {
  var picture = [[u8(0); 256]; 224]
  for Placed { object, top, bottom } in drawn {
    for y in top..bottom {
      for column, pixel in shapes[object.shape].rows[y - object.y] {
        x = object.x + column
        if pixel != 0 and 0 <= x < 256 { picture[y][x] = 16 * object.palette + pixel }
      }
    }
  }

  picture
}

// Checks the write list by the console's rules, without relying on the package's beam.
fn audit_writes(frame: Frame, drawn: [Placed], timing: Timing) {
  writes = frame.writes()
  expect writes.size == 4 * drawn.size
  expect writes.map(write => write.line).is_sorted()

  var spent = [0; 224], in_use_until = [0; 8]
  for write in writes { spent[write.line] += timing.write_cycles }
  for line, cycles in spent { expect cycles <= timing.spare_cycles[line] }

  for position, Placed { object, top, bottom } in drawn {
    load = writes[4 * position..4 * position + 4]
    slot = load[0].slot
    expect load.map(write => write.register)
      == [:x(object.x), :shape(object.shape), :palette(object.palette), :y(object.y)]
    expect load.all(write => write.slot == slot and in_use_until[slot] <= write.line <= top)
    in_use_until[slot] = bottom
  }
}

fn expect_frame(
  frame: Frame,
  edit model: Model,
  objects: [Object],
  shapes: [Shape],
  timing: Timing,
) {
  Outcome { drawn, left_out, too_big } = model.choose(objects, shapes, timing)
  expect frame.left_out() == left_out and frame.too_big() == too_big
  expect frame.picture == paint(drawn, shapes)
  audit_writes(frame, drawn, timing)
}

// Some shapes are mostly transparent, so that an edge of the screen can hide all of their pixels.
fn any_shape(edit rng: random.Rng, tallest: Int) -> Shape {
  var art = ""
  dots_in_60 = [20, 20, 20, 58][rng.below(4)]
  for _ in 0..=rng.below(tallest) {
    for _ in 0..16 {
      art.add(if rng.below(60) < dots_in_60 { "." } else { rng.below(16).hex(1) })
    }

    art.add("\n")
  }

  Shape.parse(art)
}

// Lines differ in their cycles, and may have too few for even one write.
fn any_timing(edit rng: random.Rng) -> Timing {
  write_cycles = 1 + rng.below(8)
  most = write_cycles * [2, 3, 6, 40][rng.below(4)]
  var timing = Timing.uniform(WriteCycles(write_cycles), 0, u32(write_cycles * rng.below(60)))
  for edit cycles in timing.spare_cycles[1..] { cycles = u32(rng.below(most)) }
  timing
}

// The objects start in one band of the screen, which may reach past its edges.
fn any_cast(edit rng: random.Rng, shape_count: Int) -> List<Object> {
  band = 1 + rng.below(260)
  top = rng.below(280 - band) - 35
  essential_share = rng.below(5)
  List.filled_by(64, id => Object {
    id: Id(id),
    x: i16(rng.below(290) - 25),
    y: i16(top + rng.below(band)),
    shape: u8(rng.below(shape_count)),
    palette: Palette(rng.below(16)),
    is_essential: rng.below(10) < essential_share,
  })
}

// Puts some of the objects, or all of them, in anything from one large group to many small ones.
fn regroup(edit rng: random.Rng, edit cast: [Object]) {
  groups = List.filled_by([1, 3, 8, 20, 64][rng.below(5)], _ => Group(rng.below(64)))
  share = 1 + rng.below(4)
  for edit object in cast {
    object.group = if rng.below(4) < share { groups[rng.below(groups.size)] } else { none }
  }
}

// Each field changes by itself now and then, so that one which is kept from an earlier frame shows.
fn change(edit rng: random.Rng, edit object: Object, shape_count: Int) {
  if rng.below(2) == 0 { object.y += i16(rng.below(7) - 3) }
  match rng.below(12) {
    0 => object.x = i16(rng.below(290) - 25)
    1 => object.y = i16(rng.below(280) - 35)
    2 => object.shape = u8(rng.below(shape_count))
    3 => object.palette = Palette(rng.below(16))
    4 => object.is_essential = not object.is_essential
    else => {}
  }
}

// Returns a frame that has one bad object among good ones, and the reason to refuse it.
fn any_bad_frame(
  edit rng: random.Rng,
  shape_count: Int,
  has_groups: Bool,
) -> (List<Object>, ObjectError) {
  var objects = any_cast(edit rng, shape_count)
  if has_groups { regroup(edit rng, edit objects) }
  rng.shuffle(edit objects)
  objects.truncate(1 + rng.below(64))
  at = rng.below(objects.size)
  id = objects[at].id
  if rng.below(2) == 0 {
    objects[at].shape = u8([shape_count, 255][rng.below(2)])
    (objects, :unknown_shape(id))
  } else {
    twin = Object { ..any_cast(edit rng, shape_count)[0], id }
    objects.insert(rng.below(objects.size + 1), twin)
    (objects, :duplicate_id(id))
  }
}

fn refusal(edit multiplexer: Multiplexer, objects: [Object], shapes: [Shape]) -> ObjectError? {
  _ = multiplexer.draw(objects, shapes).left_out().size catch problem { return problem }
  none
}

fn play(seed: u64, frame_count: Int, has_groups: Bool = false) {
  var rng = random.new(seed)
  tallest = 1 + rng.below(32)
  var shapes = List.filled_by(4, _ => any_shape(edit rng, tallest))
  timing = any_timing(edit rng)

  var cast = any_cast(edit rng, shapes.size), multiplexer = Multiplexer(timing), model = Model {}
  for number in 0..frame_count {
    if has_groups and (number == 0 or rng.below(3) == 0) { regroup(edit rng, edit cast) }

    // The model isn't told of a frame that's refused, so any trace of it shows in the next.
    if rng.below(3) == 0 {
      (bad_objects, problem) = any_bad_frame(edit rng, shapes.size, has_groups)
      expect refusal(edit multiplexer, bad_objects, shapes) == problem
    }

    // Each frame has its objects in a new order, and some are away.
    rng.shuffle(edit cast)
    objects = cast[..64 - rng.below(1 + rng.below(65))]
    expect_frame(multiplexer.draw(objects, shapes), edit model, objects, shapes, timing)

    // A game can also redraw a shape, which changes the height of objects that haven't changed.
    for edit object in cast { change(edit rng, edit object, shapes.size) }
    if rng.below(3) == 0 {
      shapes[rng.below(shapes.size)] = any_shape(edit rng, tallest)
    }
  }
}

test "each frame of a game is the model's" (seed: u64) { play(seed, frame_count: 5) }

test "each frame of a long game is the model's" { play(each(u64(1), 2, 3), frame_count: 60) }

test "each frame of a game with groups is the model's" (seed: u64) {
  play(seed, frame_count: 5, has_groups: true)
}

test "each frame of a long game with groups is the model's" {
  play(each(u64(1), 2, 3), frame_count: 60, has_groups: true)
}

test "a frame whose numbers are at the ends of their ranges is the model's" {
  most = u32.max_value()
  timing =
    each(Timing.uniform(1, most, most), Timing.uniform(most, most, most), Timing.uniform(1, 0, 0))
  var rng = random.new(1), objects = List<Object>()
  shapes = List.filled(255, Shape.parse("1")) + [Shape.parse("f123456789abcdef\n".repeat(32))]
  for x in [i16(-32_768), -16, -15, 0, 240, 255, 256, 32_767] {
    for y in [i16(-32_768), -32, -31, 0, 192, 223, 224, 32_767] {
      objects.push(Object { id: Id(objects.size), x, y, shape: 255, palette: 15 })
    }
  }

  group: Group? = each(none, 0, 63)
  for edit object in objects { object.group = group }
  rng.shuffle(edit objects)
  var multiplexer = Multiplexer(timing), model = Model {}
  for _ in 0..3 {
    expect_frame(multiplexer.draw(objects, shapes), edit model, objects, shapes, timing)
  }
}

test "the head start changes nothing if nothing comes on after the first frame" (seed: u64) {
  var rng = random.new(seed)
  shapes = List.filled_by(4, _ => any_shape(edit rng, 32))
  timing = any_timing(edit rng)
  var cast = any_cast(edit rng, shapes.size)
  var multiplexer = Multiplexer(timing), model = Model { head_start: :no_start }
  for _ in 0..6 {
    if rng.below(3) == 0 { regroup(edit rng, edit cast) }
    rng.shuffle(edit cast)
    cast.truncate(max(cast.size - rng.below(6), 0))
    expect_frame(multiplexer.draw(cast, shapes), edit model, cast, shapes, timing)

    cast.retain(object => place(object, shapes) is not none)
    for edit object in cast { change(edit rng, edit object, shapes.size) }
  }
}

test "newcomers go to the very front, until that would beat one hidden longer" (seed: u64) {
  var rng = random.new(seed)
  shapes = List.filled_by(4, _ => any_shape(edit rng, 32))
  timing = any_timing(edit rng)
  var cast = any_cast(edit rng, shapes.size)[..9 + rng.below(30)].sorted_by(object => object.id)
  var multiplexer = Multiplexer(timing), model = Model { head_start: :very_front }
  for _ in 0..12 {
    if rng.below(3) == 0 { regroup(edit rng, edit cast) }
    objects = cast.filter(_ => rng.below(8) > 0)
    before = model
    Outcome { drawn, left_out, too_big } = model.choose(objects, shapes, timing)
    frame = multiplexer.draw(objects, shapes)
    if frame.left_out() == left_out { continue }

    // The package must have saved an object from a competitor with a newcomer and a shorter wait.
    on_screen = objects
      .filter(object => not (object.group is some(group) and too_big.has(group)))
      .filter_map(object => place(object, shapes))
    saved =
      objects.filter(object => left_out.has(object.id) and not frame.left_out().has(object.id))
    newcomers = drawn.filter(placed => not before.last_on_screen.has(placed.object.id))
    expect saved.any(object => newcomers.any(new => {
      before.wait_of(new.object, on_screen) < before.wait_of(object, on_screen)
    }))

    return
  }
}

// The rest of the tests are about harm, and don't use the model.

test "ordinary objects make no difference to the essential ones" (seed: u64) {
  var rng = random.new(seed)
  shapes = List.filled_by(4, _ => any_shape(edit rng, 32))
  timing = any_timing(edit rng)
  cast = any_cast(edit rng, shapes.size)
  essential = cast.filter(object => object.is_essential)

  var crowded = Multiplexer(timing), alone = Multiplexer(timing)
  for _ in 0..4 {
    expect crowded.draw(cast, shapes).left_out().filter(id => cast[id].is_essential)
      == alone.draw(essential, shapes).left_out()
  }
}

test "in a moving crowd of 64 equals, nobody is hidden for eight frames running" (seed: u64) {
  var rng = random.new(seed)
  shapes = List.filled_by(4, _ => any_shape(edit rng, 32))
  var cast = any_cast(edit rng, shapes.size), waits = [0; 64]
  var multiplexer = Multiplexer(Timing.uniform(write_cycles: 8, line_cycles: 8, blank_cycles: 256))
  for _ in 0..12 {
    for edit object in cast {
      object = Object { ..object, x: 0, y: i16(rng.below(20)), is_essential: false }
    }

    left_out = multiplexer.draw(cast, shapes).left_out()
    for id in 0..64 {
      waits[id] = if left_out.has(Id(id)) { waits[id] + 1 } else { 0 }
    }

    expect waits.all(wait => wait < 8)
  }
}

test "a row of n is each drawn in eight of n frames, whatever came before" (seed: u64) {
  var rng = random.new(seed)
  shapes = List.filled_by(4, _ => any_shape(edit rng, 32))
  var multiplexer = Multiplexer(Timing.uniform(write_cycles: 8, line_cycles: 8, blank_cycles: 256))
  var cast = any_cast(edit rng, shapes.size), times_hidden = [0; 64]
  for _ in 0..rng.below(12) {
    rng.shuffle(edit cast)
    _ = multiplexer.draw(cast[..rng.below(65)], shapes).left_out().size
  }

  row = cast[..9 + rng.below(56)].map(object => Object { id: object.id, x: 0, y: 100 })
  dot = Shape.parse("1")
  for _ in 0..row.size {
    for id in multiplexer.draw(row, [dot]).left_out() { times_hidden[id] += 1 }
  }

  expect row.all(object => times_hidden[object.id] == row.size - 8)
}

test "a group that's too big makes no difference, and any other is never in pieces" (seed: u64) {
  var rng = random.new(seed)
  shapes = List.filled_by(4, _ => any_shape(edit rng, 32))
  timing = any_timing(edit rng)
  var cast = any_cast(edit rng, shapes.size)
  var multiplexer = Multiplexer(timing), twin = Multiplexer(timing)
  for _ in 0..4 {
    regroup(edit rng, edit cast)
    frame = multiplexer.draw(cast, shapes)
    disbanded = cast.map(object => {
      is_too_big = object.group is some(group) and frame.too_big().has(group)
      Object { ..object, group: if is_too_big { none } else { object.group } }
    })

    twin_frame = twin.draw(disbanded, shapes)
    expect twin_frame.writes() == frame.writes() and twin_frame.left_out() == frame.left_out()
    expect twin_frame.too_big() == []

    for id in frame.left_out() {
      group = disbanded[id].group else continue
      parts = cast.filter(part => part.group == group and place(part, shapes) is not none)
      expect parts.all(part => frame.left_out().has(part.id))
    }
  }
}

test "a group is listed just if it can't be drawn, beside the essential objects if it's ordinary" (
  seed: u64,
) {
  var rng = random.new(seed)
  shapes = List.filled_by(4, _ => any_shape(edit rng, 32))
  timing = any_timing(edit rng)
  var cast = any_cast(edit rng, shapes.size), multiplexer = Multiplexer(timing)
  var trial = Multiplexer(timing)
  for _ in 0..3 {
    regroup(edit rng, edit cast)
    frame = multiplexer.draw(cast, shapes)
    marked = cast.filter(object => object.is_essential).filter_map(object => object.group)
    essential = cast.filter(
      object => not frame.left_out().has(object.id)
        and (object.is_essential
          or (object.group is some(group) and marked.has(group) and not frame.too_big().has(group)))
    )

    // Each group is tried in a frame that has no groups and nothing else.
    for group in Set.of(cast.filter_map(object => object.group)) {
      parts = cast.filter(object => object.group == group)
      tried = if marked.has(group) { parts } else { parts + essential }
      loose = tried.map(object => Object { ..object, group: none })
      expect frame.too_big().has(group) == (trial.draw(loose, shapes).left_out() != [])
    }
  }
}

test "two matching groups flicker equally in a crowd, though their numbers change" (seed: u64) {
  var rng = random.new(seed)
  shapes = [Shape.parse("1\n".repeat(16)), Shape.parse("1\n".repeat(32))]
  var multiplexer = Multiplexer(Timing.uniform(write_cycles: 8, line_cycles: 8, blank_cycles: 256))
  var cast = any_cast(edit rng, shapes.size), extra_losses = 0
  rng.shuffle(edit cast)
  size = 1 + rng.below(8)
  for _ in 0..20 {
    regroup(edit rng, edit cast)
    free = List
      .filled_by(64, group => Group(group))
      .filter(group => cast.all(object => object.group != group))
    if free.size < 2 { continue }

    is_essential = rng.below(4) == 0
    for n in 0..size {
      part = Object { id: 0, x: 0, y: i16(rng.below(40)), shape: u8(rng.below(2)), is_essential }
      cast[n] = Object { ..part, id: cast[n].id, group: free[0] }
      cast[size + n] = Object { ..part, id: cast[size + n].id, group: free[1] }
    }

    frame = multiplexer.draw(cast, shapes)
    is_too_big = frame.too_big().has(free[0])
    expect frame.too_big().has(free[1]) == is_too_big and not (is_too_big and is_essential)

    // Their parts take turns by themselves in such a frame, so the count starts again after it.
    if is_too_big {
      extra_losses = 0
      continue
    }

    left_out = frame.left_out()
    extra_losses += Int(left_out.has(cast[0].id)) - Int(left_out.has(cast[size].id))
    expect -1 <= extra_losses <= 1
  }
}

test "however a crowd is regrouped, nobody is hidden for 64 frames running" (seed: u64) {
  var rng = random.new(seed)
  shapes = [Shape.parse("1\n".repeat(32))]
  var cast = List.filled_by(64, id => Object { id: Id(id), x: 0, y: 50 }), waits = [0; 64]
  var multiplexer = Multiplexer(Timing.uniform(write_cycles: 8, line_cycles: 0, blank_cycles: 256))
  for _ in 0..70 {
    regroup(edit rng, edit cast)
    left_out = multiplexer.draw(cast, shapes).left_out()
    for id in 0..64 {
      waits[id] = if left_out.has(Id(id)) { waits[id] + 1 } else { 0 }
    }

    expect waits.all(wait => wait < 64)
  }
}

test "no stream of newcomers hides an object for 8 frames running, or 64 with groups" (seed: u64) {
  (has_groups, limit) = each((false, 8), (true, 64))
  var rng = random.new(seed)
  shapes = [Shape.parse("1\n".repeat(32))]
  var cast = List.filled_by(64, id => Object { id: Id(id), x: 0, y: 50 }), waits = [0; 64]
  var multiplexer = Multiplexer(Timing.uniform(write_cycles: 8, line_cycles: 0, blank_cycles: 256))
  rng.shuffle(edit cast)
  staying = 1 + rng.below(48)
  for number in 0..limit + 12 {
    if has_groups { regroup(edit rng, edit cast) }

    // The rest come in two halves, so at least eight are new in every frame.
    var objects = copy cast[..staying]
    for at in staying + number % 2..64 by 2 { objects.push(cast[at]) }

    left_out = multiplexer.draw(objects, shapes).left_out()
    for object in objects {
      waits[object.id] = if left_out.has(object.id) { waits[object.id] + 1 } else { 0 }
    }

    expect waits.all(wait => wait < limit)
  }
}

test "in a scene of sixty with a little flicker, sparks are missed less often than the rest" {
  var rng = random.new(1), sparks_missed = 0, others_missed = 0
  shapes = [Shape.parse("1111111111111111\n".repeat(16))]
  var multiplexer = Multiplexer(Timing.uniform(write_cycles: 8, line_cycles: 20, blank_cycles: 256))
  var cast = List.filled_by(59, id => Object { id: Id(id), x: 0, y: i16(rng.below(208)) })
  for number in 0..400 {
    for edit object in cast { object.y = i16((object.y + rng.below(5) - 2).floor_mod(208)) }
    spark = Object { id: Id(60 + number % 4), x: 0, y: i16(rng.below(208)) }
    for id in multiplexer.draw(cast + [spark], shapes).left_out() {
      if id == spark.id { sparks_missed += 1 } else { others_missed += 1 }
    }
  }

  expect sparks_missed * cast.size < others_missed
}
