// A slow, plain model of the package, and how a frame is compared with it. The model shares no code
// or numbers with the package, and doesn't schedule anything.
import sprites { Frame, Group, Id, Object, Picture, Shape, Timing }

// An object that has a pixel on the screen, where it covers the lines top..bottom.
pub data Placed { object: Object, top: Int, bottom: Int }

pub fn place(object: Object, shapes: [Shape]) -> Placed? {
  shape = shapes[object.shape]
  top = max(Int(object.y), 0)
  bottom = min(object.y + shape.height, 224)
  for y in top..bottom {
    for column, pixel in shape.rows[y - object.y] {
      if pixel != 0 and 0 <= object.x + column < 256 { return Placed { object, top, bottom } }
    }
  }

  none
}

// Looks for a reason that no plan at all could load these objects. Before line `first`, loads can
// only begin in the eight empty slots and in those that have come free. Every other object that
// starts by line `last` needs its four writes within first..=last.
fn is_impossible(objects: [Placed], writes_before: [Int]) -> Bool {
  tops = objects.map(placed => placed.top).sorted()
  bottoms = objects.map(placed => placed.bottom).sorted()
  for position, last in tops {
    started = position + 1
    if 4 * started > writes_before[last + 1] { return true }
    for freed, first in bottoms[..max(started - 8, 0)] {
      if 4 * (started - 8 - freed) > writes_before[last + 1] - writes_before[first] { return true }
    }
  }

  false
}

pub data Model {
  timing: Timing,
  queue: List<Int> = List.filled_by(64, id => id),
  waits: List<Int> = List.filled(64, 0),
  last_on_screen: List<Int> = [],
}

// The drawn objects are listed from the top down.
pub data Outcome { drawn: List<Placed>, left_out: List<Id>, too_big: List<Group> }

pub fn Model.draw(edit self, objects: [Object], shapes: [Shape]) -> Outcome {
  @move_newcomers_up(objects, shapes)
  outcome = @choose(objects, shapes)
  @record(outcome)
  outcome
}

// The newcomers move to the front of the queue, which only settles ties.
pub fn Model.move_newcomers_up(edit self, objects: [Object], shapes: [Shape]) {
  ids = objects.filter_map(object => place(object, shapes)).map(placed => Int(placed.object.id))
  newcomers = @queue.filter(id => ids.has(id) and not @last_on_screen.has(id))
  @queue = newcomers + @queue.filter(id => not newcomers.has(id))
  @last_on_screen = ids
}

pub fn Model.choose(self, objects: [Object], shapes: [Shape]) -> Outcome {
  var writes_before: List<Int> = [0]
  for line, cycles in @timing.spare_cycles {
    writes_before.push(writes_before[line] + cycles / @timing.write_cycles)
  }

  var on_screen = objects.filter_map(object => place(object, shapes))
  var outcome = Outcome { drawn: [], left_out: [], too_big: [] }
  for is_essential in [true, false] {
    // Each group of this kind is either disbanded, or gives its kind to all of its parts. Nothing
    // has been drawn when the essential ones are judged, and only essential objects for the rest.
    for group in Set.of(objects.filter_map(object => object.group)) {
      if objects.any(part => part.group == group and part.is_essential) != is_essential { continue }
      parts = on_screen.filter(placed => placed.object.group == group)
      is_too_big = is_impossible(outcome.drawn + parts, writes_before)
      if is_too_big { outcome.too_big.push(group) }
      for edit placed in on_screen {
        if placed.object.group != group { continue }
        if is_too_big {
          placed.object.group = none
        } else {
          placed.object.is_essential = is_essential
        }
      }
    }

    entrants = on_screen.filter(placed => placed.object.is_essential == is_essential)
    @offer_places(entrants, writes_before, edit outcome)
  }

  outcome.drawn.sort_by(placed => (placed.object.y, placed.object.id))
  outcome.left_out.sort()
  outcome.too_big.sort()
  outcome
}

fn Model.offer_places(self, entrants: [Placed], writes_before: [Int], edit outcome: Outcome) {
  ranked = entrants.sorted_by(placed => {
    position = @queue.find(placed.object.id) else panic("every id is queued")
    (-@wait_of(placed.object, entrants), position)
  })

  for position, placed in ranked {
    group = placed.object.group
    if group is not none and ranked[..position].any(other => other.object.group == group) {
      continue
    }

    offered = if group is none {
      [placed]
    } else {
      ranked.filter(other => other.object.group == group)
    }

    if is_impossible(outcome.drawn + offered, writes_before) {
      outcome.left_out += offered.map(part => part.object.id)
    } else {
      outcome.drawn += offered
    }
  }
}

// A part has been hidden for as long as the longest of its group's on the screen.
pub fn Model.wait_of(self, object: Object, on_screen: [Placed]) -> Int {
  var wait = @waits[object.id]
  for Placed { object: other, .. } in on_screen {
    if object.group is not none and other.group == object.group {
      wait = max(wait, @waits[other.id])
    }
  }

  wait
}

pub fn Model.record(edit self, outcome: Outcome) {
  for id in outcome.left_out { @waits[id] += 1 }
  for placed in outcome.drawn { @waits[placed.object.id] = 0 }
  @queue.sort_by(id => -@waits[id])
}

// Paints each object whole, with no slots and no beam.
fn paint(drawn: [Placed], shapes: [Shape]) -> Picture {
  var picture = [[u8(0); 256]; 224]
  for Placed { object, top, bottom } in drawn {
    for y in top..bottom {
      for column, pixel in shapes[object.shape].rows[y - object.y] {
        x = object.x + column
        if pixel != 0 and 0 <= x < 256 { picture[y][x] = 16 * object.palette + pixel }
      }
    }
  }

  picture
}

// Checks the write list by the console's rules, without relying on the package's beam.
fn audit_writes(frame: Frame, drawn: [Placed], timing: Timing) {
  writes = frame.writes()
  expect writes.size == 4 * drawn.size
  expect writes.map(write => write.line).is_sorted()

  var spent = [0; 224], in_use_until = [0; 8]
  for write in writes { spent[write.line] += timing.write_cycles }
  for line, cycles in spent { expect cycles <= timing.spare_cycles[line] }

  for position, Placed { object, top, bottom } in drawn {
    load = writes[4 * position..4 * position + 4]
    slot = load[0].slot
    expect load.map(write => write.register)
      == [:x(object.x), :shape(object.shape), :palette(object.palette), :y(object.y)]
    expect load.all(write => write.slot == slot and in_use_until[slot] <= write.line <= top)
    in_use_until[slot] = bottom
  }
}

pub fn expect_frame(frame: Frame, expected: Outcome, shapes: [Shape], timing: Timing) {
  expect frame.left_out() == expected.left_out and frame.too_big() == expected.too_big
  expect frame.picture == paint(expected.drawn, shapes)
  audit_writes(frame, expected.drawn, timing)
}
