// What it means for a list of writes to load some objects. This is only for proofs.
import ../console/hardware { Timing, Write, registers_per_slot }
import ../console/rules {
  arms_in_time, color_after, in_use_until, is_in_order, is_legal, keeps_to_spare_cycles,
}
import ../console/shape { Shape }
import ./any_plan { armed, is_plan_for, rows_of }
import ./objects { Object, is_color_at }

// The writes load these objects one after another. Each goes into any slot that the beam has
// finished with, on any lines that are in time for its top row.
pub spec fn loads(writes: [Write], objects: [Object], shapes: [Shape]) -> Bool {
  opaque

  writes.size == registers_per_slot * objects.size
    and (every n in 0..objects.size { is_load(writes, registers_per_slot * n, objects[n]) })
    and every later in 0..objects.size {
      every n in 0..later {
        write = writes[registers_per_slot * later]
        if writes[registers_per_slot * n].slot == write.slot {
          objects[n].bottom(shapes) <= write.line
        }
      }
    }
}

// The four writes from `at` on put an object in a slot.
pub spec fn is_load(writes: [Write], at: Int, object: Object) -> Bool {
  0 <= at <= writes.size - registers_per_slot
    and writes[at].slot == writes[at + 1].slot == writes[at + 2].slot == writes[at + 3].slot
    and writes[at].register == :x(object.x)
    and writes[at + 1].register == :shape(object.shape)
    and writes[at + 2].register == :palette(object.palette)
    and writes[at + 3].register == :y(object.y)
    and writes[at + 3].line <= object.top()
}

// Each write belongs to one load, and only the last of a load puts its slot in use.
proof fn one_write(writes: [Write], objects: [Object], shapes: [Shape], k: Int) {
  spec n = k / registers_per_slot

  require loads(writes, objects, shapes), writes.size == registers_per_slot * objects.size
  require 0 <= k < writes.size, every object in objects { object.shape < shapes.size }

  claim arms_in_time(writes, k, shapes)
  claim writes[k].slot == writes[registers_per_slot * n].slot
  claim in_use_until(writes, k, shapes)
    == if k % registers_per_slot == 3 { objects[n].bottom(shapes) } else { 0 }
}

pub proof fn loads_are_legal(writes: [Write], objects: [Object], shapes: [Shape], timing: Timing) {
  require loads(writes, objects, shapes), every object in objects { object.shape < shapes.size }
  require is_in_order(writes), keeps_to_spare_cycles(writes, timing)
  claim is_legal(writes, shapes, timing)

  prove every later in 0..writes.size {
    every k in 0..later {
      if writes[k].slot == writes[later].slot {
        in_use_until(writes, k, shapes) <= writes[later].line
      }
    }
  } by {
    one_write(writes, objects, shapes, k)
  }
}

pub spec fn is_back_to_front(objects: [Object]) -> Bool {
  every later in 0..objects.size {
    every n in 0..later { objects[n].is_behind(objects[later]) }
  }
}

// After the first n loads, the picture has the first n objects.
pub proof fn loads_are_shown(
  writes: [Write],
  objects: [Object],
  shapes: [Shape],
  n: Int,
  x: Int,
  y: Int,
) {
  require loads(writes, objects, shapes), is_back_to_front(objects), 0 <= n <= objects.size
  claim is_color_at(
    color_after(writes, registers_per_slot * n, shapes, x, y),
    objects[..n],
    shapes,
    x,
    y,
  )
  decreases n

  if n > 0 { loads_are_shown(writes, objects, shapes, n - 1, x, y) }
}

pub proof fn loads_are_a_plan(
  writes: [Write],
  objects: [Object],
  reordered: [Object],
  shapes: [Shape],
) {
  require loads(writes, objects, shapes), every object in objects { object.shape < shapes.size }
  require is_permutation(objects, reordered)
  claim is_plan_for(writes, reordered, shapes)

  loads_arm(writes, objects, shapes, objects.size)
}

proof fn loads_arm(writes: [Write], objects: [Object], shapes: [Shape], n: Int) {
  require loads(writes, objects, shapes), every object in objects { object.shape < shapes.size }
  require 0 <= n <= objects.size
  claim armed(writes, registers_per_slot * n, shapes)
    == objects[..n].map(object => rows_of(object, shapes))
  decreases n

  if n > 0 { loads_arm(writes, objects, shapes, n - 1) }
}
