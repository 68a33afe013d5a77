// From what the planner knows of ids and ticks, to what it claims of a game's objects.
part of planner

// The writes draw just the objects that are on the screen and aren't reported.
proof fn shows_the_drawn(
  planner: Planner,
  drawn: IdSet,
  objects: [Object],
  shapes: [Shape],
  writes: [Write],
  left_out: [Id],
) {
  spec loaded = planner.loaded(drawn, objects)
  spec shown = drawn_of(objects, shapes, left_out)

  require are_valid(objects, shapes),
    planner.is_ready(drawn, objects, shapes),
    loads(writes, loaded, shapes)
  require every object in objects {
    drawn.has(object.id) == (object.is_on_screen(shapes) and not left_out.has(object.id))
  }

  claim is_plan_for(writes, shown, shapes) and writes.size == registers_per_slot * shown.size
  claim every y in 0..screen_height {
    every x in 0..screen_width {
      is_color_at(color_after(writes, writes.size, shapes, x, y), shown, shapes, x, y)
    }
  }

  ready_to_schedule(planner, drawn, objects, shapes)
  none_is_missing(planner.order.ids())
  ids = planner.order.ids().filter(id => drawn.has(id))
  filter_is(planner.order.ids(), id => drawn.has(id))
  prove every object in shown { ids.has(object.id) }
  prove every object in shown { loaded.has(object) }
  prove every id in ids { shown.has(object_with(id, objects)) }
  same_objects(loaded, shown)
  loads_are_a_plan(writes, loaded, shown, shapes)
  prove every y in 0..screen_height {
    every x in 0..screen_width {
      is_color_at(color_after(writes, writes.size, shapes, x, y), shown, shapes, x, y)
    }
  } by {
    loads_are_shown(writes, loaded, shapes, loaded.size, x, y)
  }
}

proof fn same_objects(objects: [Object], others: [Object]) {
  require objects.all_distinct(object => object), others.all_distinct(object => object)
  require every object in objects { others.has(object) },
    every object in others { objects.has(object) }
  claim is_permutation(objects, others)
}
