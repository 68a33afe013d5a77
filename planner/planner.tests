import ../tests/helpers { timing }

const shapes = [Shape.parse("1\n".repeat(10))]

fn objects_at(ys: [i16]) -> List<Object> {
  List.filled_by(ys.size, id => Object { id: Id(id), x: i16(id), y: ys[id] })
}

fn planned(objects: [Object], shape: Shape = shapes[0]) -> Plan {
  var planner = Planner.new(timing), plan = Plan.new()
  planner.plan(objects, [shape], edit plan)
  plan
}

test "a ninth object takes the slot that comes free first, as soon as the beam has passed" {
  plan = planned(objects_at([21, 22, 23, 20, 24, 25, 26, 27, 31]))
  expect plan.left_out() == [] and plan.writes().size == 36
  expect plan.writes()[3] == Write { line: 0, slot: 0, register: :y(20) }
  expect plan.writes()[32..] == [
    Write { line: 30, slot: 0, register: :x(8) },
    Write { line: 30, slot: 0, register: :shape(0) },
    Write { line: 31, slot: 0, register: :palette(0) },
    Write { line: 31, slot: 0, register: :y(31) },
  ]
}

test "an object is left out if a slot is free but there are too few cycles to load it" {
  plan = planned(objects_at([21, 22, 23, 20, 24, 25, 26, 27, 30]))
  expect plan.left_out() == [8] and plan.writes().size == 32
}

test "an object that's off the screen takes no slot, and isn't reported" {
  (x, y) =
    each((i16(-16), i16(0)), (256, 0), (0, -10), (0, 224), (32_767, 32_767), (-32_768, -32_768))
  plan = planned([Object { id: 0, x, y }])
  expect plan.left_out() == [] and plan.writes() == []
}

test "an object with one pixel on the screen is loaded" {
  two_corners = Shape.parse("1" + "\n".repeat(9) + "...............1")
  (x, y) = each((i16(-15), i16(-9)), (255, 223))
  expect planned([Object { id: 63, x, y }], two_corners).writes().size == 4
}

// A planner has no `==`, since some of its fields are only for proofs. These are all of the others.
fn Planner.stores_the_same_as(self, other: Planner) -> Bool {
  (@entries, @order, @turns, @on_screen)
    == (other.entries, other.order, other.turns, other.on_screen)
}

test "a frame with a bad object is refused, and changes nothing" {
  crowd = objects_at([i16(50); 9])
  var planner = Planner.new(timing), plan = Plan.new()
  planner.plan(crowd, shapes, edit plan)
  before = (planner, plan)

  twin = Object { id: 3, x: 999, y: 0 }
  shapeless = Object { id: 9, x: 0, y: 0, shape: 1 }
  expect planner.plan(crowd + [twin], shapes, edit plan) fails :duplicate_id(3)
  expect planner.plan(crowd + [shapeless], shapes, edit plan) fails :unknown_shape(9)
  expect planner.stores_the_same_as(before.0) and plan == before.1
}

test "the sort starts from the last frame's order, however the objects are listed" {
  var objects = objects_at(List.filled_by(max_objects, id => i16(200 - 3 * id)))
  var planner = Planner.new(timing), plan = Plan.new()
  planner.plan(objects, shapes, edit plan)
  expect plan.sort_moves == 64 * 63 / 2

  for edit object in objects { object.y += 5 }
  planner.plan(objects.reversed(), shapes, edit plan)
  expect plan.sort_moves == 0

  objects[10].y += 7
  planner.plan(objects, shapes, edit plan)
  expect plan.sort_moves == 2
}

test "objects that are away or off the screen keep their places in the order" {
  objects = objects_at(List.filled_by(max_objects, id => i16(200 - 3 * id)))
  off_screen = objects[20..40].map(object => Object { ..object, y: 300 })
  var planner = Planner.new(timing), plan = Plan.new()
  planner.plan(objects, shapes, edit plan)
  for frame in [objects[..20] + off_screen, objects] {
    planner.plan(frame, shapes, edit plan)
    expect plan.sort_moves == 0
  }
}
