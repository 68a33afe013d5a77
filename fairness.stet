// Why flicker is shared evenly over many frames. This is only for proofs.
part of sprites

// Plays some frames, and returns how many more of them one id was left out of than the other. If
// they're equals in each, that's at most one, whatever else is there and whatever came before.
fn Multiplexer.extra_losses(edit self, scenes: [Scene], id: Id, other_id: Id) -> Int
    fails ObjectError {
  proved require every scene in scenes { scene.has_equals(id, other_id) }
  claim if succeeds { -1 <= result <= 1 }

  spec first_lead = lead(@planner.turns, id, other_id)
  var extra = 0
  for scene in scenes {
    invariant extra == lead(@planner.turns, id, other_id) - first_lead

    extra += @extra_loss(scene, id, other_id)
  }

  extra
}

data Scene { objects: List<Object>, shapes: List<Shape> }

spec fn Scene.has_equals(self, id: Id, other_id: Id) -> Bool {
  any one in @objects {
    any other in @objects {
      one.id == id and other.id == other_id and @are_equals(one, other)
    }
  }
}

// Both are on the screen, and have the same kind, y and height.
spec fn Scene.are_equals(self, one: Object, other: Object) -> Bool {
  (one.is_on_screen(@shapes) and other.is_on_screen(@shapes))
    and one.is_essential == other.is_essential
    and rows_of(one, @shapes) == rows_of(other, @shapes)
}

// It's 1 if the first id is ahead of the other, and otherwise 0.
spec fn lead(turns: Turns, id: Id, other_id: Id) -> Int { Int(turns.is_ahead(id, other_id)) }

// Only the one that's behind can be left out alone, and that puts it ahead.
fn Multiplexer.extra_loss(edit self, scene: Scene, id: Id, other_id: Id) -> Int fails ObjectError {
  proved require scene.has_equals(id, other_id)
  claim if succeeds {
    result == lead(@planner.turns, id, other_id) - lead(old @planner.turns, id, other_id)
  }

  spec turns = @planner.turns
  left_out = copy @draw(scene.objects, scene.shapes).left_out()
  spec drawn = drawn_of(scene.objects, scene.shapes, left_out)
  proof {
    every_plan_takes_room(@frame.writes(), drawn, scene.shapes, @planner.timing)
    prove every loser in scene.objects {
      every winner in drawn {
        if left_out.has(loser.id) and scene.are_equals(loser, winner) {
          outranks(winner, loser, turns)
        }
      }
    } by {
      could_swap(loser, winner, drawn, scene.shapes, turns, @planner.timing)
    }

    ties_keep_their_lead(turns, @planner.turns, id, other_id)
  }

  Int(left_out.has(id)) - Int(left_out.has(other_id))
}

proof fn ties_keep_their_lead(before: Turns, after: Turns, id: Id, other_id: Id) {
  require after.keeps_ties_of(before)
  claim if after.waits[id] == after.waits[other_id] {
    lead(after, id, other_id) == lead(before, id, other_id)
  }

  claim lead(before, id, other_id) + lead(before, other_id, id) == Int(id != other_id)

  places_match(before.queue)
  places_match(after.queue)
}
