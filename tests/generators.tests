// Makes up the shapes, timings and objects of games.
import random
import sprites { Group, Id, Object, ObjectError, Palette, Shape, Timing, WriteCycles }

// The cast has all 64 ids, in order, and no groups.
pub data Game { shapes: List<Shape>, timing: Timing, cast: List<Object> }

pub fn any_game(edit rng: random.Rng, tallest: Int = 32) -> Game {
  shapes = List.filled_by(4, _ => any_shape(edit rng, tallest))
  timing = any_timing(edit rng)
  cast = any_cast(edit rng, shapes.size)
  Game { shapes, timing, cast }
}

// Some shapes are mostly transparent, so that an edge of the screen can hide all of their pixels.
pub fn any_shape(edit rng: random.Rng, tallest: Int) -> Shape {
  var art = ""
  dots_in_60 = [20, 20, 20, 58][rng.below(4)]
  for _ in 0..=rng.below(tallest) {
    for _ in 0..16 {
      art.add(if rng.below(60) < dots_in_60 { "." } else { rng.below(16).hex(1) })
    }

    art.add("\n")
  }

  Shape.parse(art)
}

// Lines differ in their cycles, and may have too few for even one write.
fn any_timing(edit rng: random.Rng) -> Timing {
  write_cycles = 1 + rng.below(8)
  most = write_cycles * [2, 3, 6, 40][rng.below(4)]
  var timing = Timing.uniform(WriteCycles(write_cycles), 0, u32(write_cycles * rng.below(60)))
  for edit cycles in timing.spare_cycles[1..] { cycles = u32(rng.below(most)) }
  timing
}

// The objects start in one band of the screen, which may reach past its edges.
pub fn any_cast(edit rng: random.Rng, shape_count: Int) -> List<Object> {
  band = 1 + rng.below(260)
  top = rng.below(280 - band) - 35
  essential_share = rng.below(5)
  List.filled_by(64, id => Object {
    id: Id(id),
    x: i16(rng.below(290) - 25),
    y: i16(top + rng.below(band)),
    shape: u8(rng.below(shape_count)),
    palette: Palette(rng.below(16)),
    is_essential: rng.below(10) < essential_share,
  })
}

// Puts some of the objects, or all of them, in anything from one large group to many small ones.
pub fn regroup(edit rng: random.Rng, edit cast: [Object]) {
  groups = List.filled_by([1, 3, 8, 20, 64][rng.below(5)], _ => Group(rng.below(64)))
  share = 1 + rng.below(4)
  for edit object in cast {
    object.group = if rng.below(4) < share { groups[rng.below(groups.size)] } else { none }
  }
}

// Each field changes by itself now and then, so that one which is kept from an earlier frame shows.
pub fn change(edit rng: random.Rng, edit object: Object, shape_count: Int) {
  if rng.below(2) == 0 { object.y += i16(rng.below(7) - 3) }
  match rng.below(12) {
    0 => object.x = i16(rng.below(290) - 25)
    1 => object.y = i16(rng.below(280) - 35)
    2 => object.shape = u8(rng.below(shape_count))
    3 => object.palette = Palette(rng.below(16))
    4 => object.is_essential = not object.is_essential
    else => {}
  }
}

// Returns a frame that has one bad object among good ones, and the reason to refuse it.
pub fn any_bad_frame(
  edit rng: random.Rng,
  shape_count: Int,
  has_groups: Bool,
) -> (List<Object>, ObjectError) {
  var objects = any_cast(edit rng, shape_count)
  if has_groups { regroup(edit rng, edit objects) }
  rng.shuffle(edit objects)
  objects.truncate(1 + rng.below(64))
  at = rng.below(objects.size)
  id = objects[at].id
  if rng.below(2) == 0 {
    objects[at].shape = u8([shape_count, 255][rng.below(2)])
    (objects, :unknown_shape(id))
  } else {
    twin = Object { ..any_cast(edit rng, shape_count)[0], id }
    objects.insert(rng.below(objects.size + 1), twin)
    (objects, :duplicate_id(id))
  }
}
