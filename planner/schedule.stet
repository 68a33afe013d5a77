// Lists the register writes that load the objects which were given a place.

part schedule_proof

import ../console/hardware {
  Slot, Timing, Write, registers_per_slot, screen_height, screen_width, slot_count,
}
import ../console/rules {
  color_after, count_on, cycles_spent, is_in_order, is_legal, keeps_to_spare_cycles,
}
import ../console/shape { Shape }
import ./any_plan { is_plan_for }
import ./entries { Entries, list_fits, span_of }
import ./height_order { HeightOrder, is_above }
import ./ids { Id, IdSet, max_objects, none_is_missing }
import ./loads { is_back_to_front, loads, loads_are_a_plan, loads_are_legal, loads_are_shown }
import ./objects { Object, are_valid, is_color_at, with_ids }
import ./spans { Span, are_proper, due, fits, ready, time_for_the_rest }
import ./ticks { Tick, Ticks, max_ticks }

pub const max_writes = max_objects * registers_per_slot

// The writes load just these objects, at four writes each, and draw each of them whole.
pub spec fn draws_just(writes: [Write], objects: [Object], shapes: [Shape]) -> Bool {
  is_plan_for(writes, objects, shapes)
    and writes.size == registers_per_slot * objects.size
    and every y in 0..screen_height {
      every x in 0..screen_width {
        is_color_at(color_after(writes, writes.size, shapes, x, y), objects, shapes, x, y)
      }
    }
}

// The drawn ids have been entered, and can be loaded together.
pub spec fn are_ready(drawn: IdSet, entries: Entries, objects: [Object], shapes: [Shape]) -> Bool {
  are_valid(objects, shapes) and entries.can_load(drawn) and every id: Id {
    if drawn.has(id) {
      any object in objects { object.id == id and entries.holds(object, shapes) }
    }
  }
}

// Puts the writes at the start of `out`, and returns how many there are. They follow the plan that
// Bookings describes, and so has found to be in time.
pub fn schedule(
  drawn: IdSet,
  entries: Entries,
  order: HeightOrder,
  edit out: [Write; max_writes],
  objects: ProofOnly<List<Object>>,
  shapes: ProofOnly<List<Shape>>,
) -> Size {
  proved require are_ready(drawn, entries, objects, shapes) and order.is_sorted_by(entries.ys)
  claim never panics
  claim result <= max_writes
  claim is_legal(out[..result], shapes, entries.timing)
  claim draws_just(out[..result], with_ids(objects, drawn), shapes)

  spec loaded = from_the_top(drawn, order, objects)
  proof ready_to_load(drawn, entries, order, objects, shapes)
  count = load_in_order(drawn, entries, order, edit out, proof_only(loaded), proof_only(shapes))
  proof {
    loads_are_legal(out[..count], loaded, shapes, entries.timing)
    shows_the_drawn(out[..count], drawn, entries, order, objects, shapes)
  }

  count
}

// Loads each object as early as it can be. `objects` are the drawn ones, from the top down.
fn load_in_order(
  drawn: IdSet,
  entries: Entries,
  order: HeightOrder,
  edit out: [Write; max_writes],
  objects: ProofOnly<List<Object>>,
  shapes: ProofOnly<List<Shape>>,
) -> Size {
  spec ids = order.ids()
  spec spans = objects.map(object => span_of(object, shapes, entries.ticks))

  proved require objects.map(object => object.id) == ids.filter(id => drawn.has(id))
  proved require every object in objects { entries.holds(object, shapes) }
  proved require are_proper(spans) and is_by_deadline(spans) and fits(spans)
  claim never panics
  claim result <= max_writes and loads(out[..result], objects, shapes)
  claim is_in_order(out[..result]) and keeps_to_spare_cycles(out[..result], entries.timing)

  var free_at = [Tick(0); slot_count], now = 0, count: Size = 0
  spec var done = 0
  proof starts_on_time(spans, free_at)
  for position in 0..max_objects {
    invariant done == ids[..position].count(id => drawn.has(id))
      and 0 <= done <= min(position, objects.size)
    invariant count == registers_per_slot * done and 0 <= now <= max_ticks
    invariant is_on_time(spans, done, now) and tracks_slots(free_at, spans[..done])
    invariant is_paced(out[..count], entries.ticks, now)
    invariant loads(out[..count], objects[..done], shapes)

    // No slot is thought to be free before an object that was loaded into it has ended.
    invariant every n in 0..done {
      spans[n].release <= free_at[out[registers_per_slot * n].slot]
    }

    id = order.at(position)
    if not drawn.has(id) { continue }

    proof nth_kept(ids, drawn, position)
    spec object = objects[done]
    spec writes = out[..count]
    spec was = now
    prove object.id == id and entries.holds(object, shapes)

    entry = entries.by_id[id]
    slot = first_free(free_at)
    proof stays_on_time(spans, done, now, free_at, slot)
    now = max(now, free_at[slot])
    free_at[slot] = entry.release

    edit load = out[count..count + registers_per_slot]
    load[0] = Write { line: entries.ticks.line(now), slot, register: :x(entry.x) }
    load[1] = Write { line: entries.ticks.line(now + 1), slot, register: :shape(entry.shape) }
    load[2] = Write { line: entries.ticks.line(now + 2), slot, register: :palette(entry.palette) }
    load[3] = Write { line: entries.ticks.line(now + 3), slot, register: :y(entries.ys[id]) }
    proof paced_load(writes, entries.ticks, entries.timing, was, load, now)

    now += registers_per_slot
    count += registers_per_slot
    spec done += 1
  }

  proof paced_is_paid_for(out[..count], entries.ticks, entries.timing, now)
  count
}

// Returns the slot that comes free first, or the lowest of several. Each slot's number is packed
// below its time, so that the search has no branch.
fn first_free(free_at: [Tick; slot_count]) -> Slot {
  claim every free in free_at { free_at[result] <= free }

  var least = Int.max_value()
  for slot, tick in free_at { least = min(least, Int(tick) * slot_count + slot) }
  Slot(least % slot_count)
}
