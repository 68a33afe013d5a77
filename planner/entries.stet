// Finds the objects that are on the screen, and works out when each needs a slot. The later stages
// of a frame know them only by id.

part entries_proof

import ../console/hardware {
  Palette, Timing, registers_per_slot, screen_height, screen_width, slot_count,
}
import ../console/shape { Shape, shape_width }
import ./ids { Id, IdSet, max_objects }
import ./objects { Object, are_valid }
import ./room { band_has_room, count_in_band, count_of_some, has_room, writes_in_band }
import ./spans { Span, fits, has_time }
import ./ticks { Tick, Ticks, max_ticks }

// What's known of an object that's on the screen. It has to be loaded by `deadline`, and frees its
// slot at `release`.
pub type Entry {
  pub readonly x: i16 = 0,
  pub readonly shape: u8 = 0,
  pub readonly palette: Palette = 0,
  pub readonly deadline: Tick = 0,
  pub readonly release: Tick = 0,
}
  claim @deadline <= @release

pub type Entries {
  pub readonly timing: Timing,
  pub readonly ticks: Ticks,

  // These are indexed by id. One that's away keeps its last y, and so its place in the sort.
  pub readonly ys: [i16; max_objects] = [0; max_objects],
  pub readonly by_id: [Entry; max_objects] = [Entry {}; max_objects],
}
  claim @ticks.is_for(@timing)

pub fn Entries.new(timing: Timing) -> Entries { Entries { timing, ticks: Ticks.new(timing) } }

// Records the objects that are on the screen, and returns their ids.
pub fn Entries.enter(edit self, objects: [Object], shapes: [Shape]) -> IdSet {
  proved require are_valid(objects, shapes)
  claim never panics
  claim identical(self, Entries { ..old self, ys: @ys, by_id: @by_id })
  claim @has_entered(objects, shapes)
  claim every id: Id {
    result.has(id) == any object in objects { object.id == id and object.is_on_screen(shapes) }
  }

  var on_screen = IdSet {}
  for at, object in objects {
    // The set holds just the ids on the screen of the objects before this one.
    invariant every id: Id {
      on_screen.has(id)
        == any other in objects[..at] { other.id == id and other.is_on_screen(shapes) }
    }

    if not can_be_seen(object, shapes) { continue }

    on_screen.add(object.id)
    @ys[object.id] = object.y
    @by_id[object.id] = Entry {
      x: object.x,
      shape: object.shape,
      palette: object.palette,
      deadline: @ticks.deadline(object.y),
      release: @ticks.release(object.y + shapes[object.shape].height),
    }
  }

  on_screen
}

// Looks for a pixel in the part of an object's box that's on the screen.
fn can_be_seen(object: Object, shapes: [Shape]) -> Bool {
  proved require object.shape < shapes.size
  claim never panics
  claim result == object.is_on_screen(shapes)

  shape = shapes[object.shape]
  left = Int(object.x)
  top = Int(object.y)
  for row in max(0, -top)..min(shape.height, screen_height - top) {
    invariant every y in 0..top + row {
      every x in 0..screen_width { object.color(shapes, x, y) == 0 }
    }

    if shape.rows[row] == [0; shape_width] { continue }  // This is one vector comparison.
    for column in max(0, -left)..min(shape_width, screen_width - left) {
      invariant every x in 0..left + column { object.color(shapes, x, top + row) == 0 }

      if shape.rows[row][column] != 0 { return true }
    }
  }

  false
}

pub spec fn span_of(object: Object, shapes: [Shape], ticks: Ticks) -> Span {
  Span {
    deadline: ticks.first.get(object.top() + 1) else 0,
    release: ticks.first.get(min(object.bottom(shapes), screen_height)) else 0,
  }
}

// The object is on the screen, and has been entered under its id.
pub spec fn Entries.holds(self, object: Object, shapes: [Shape]) -> Bool {
  entry = @by_id[object.id]
  object.is_on_screen(shapes)
    and @ys[object.id] == object.y
    and (entry.x == object.x and entry.shape == object.shape and entry.palette == object.palette)
    and Span { deadline: entry.deadline, release: entry.release } == span_of(object, shapes, @ticks)
}

// Each object on the screen has been entered.
pub spec fn Entries.has_entered(self, objects: [Object], shapes: [Shape]) -> Bool {
  every object in objects {
    if object.is_on_screen(shapes) { @holds(object, shapes) }
  }
}

pub spec fn Entries.spans(self, ids: [Id]) -> [Span] {
  ids.map(id => Span { deadline: @by_id[id].deadline, release: @by_id[id].release })
}

// Any of these objects fit together.
pub spec fn Entries.can_load(self, set: IdSet) -> Bool {
  opaque

  every ids: List<Id> {
    if ids.all_distinct(id => id) and ids.all(id => set.has(id)) { fits(@spans(ids)) }
  }
}
