// A sprite multiplexer. It shows up to 64 objects on a toy console that has eight slots, by giving
// a slot a new object once the beam has passed its last one.

pub module

part outcome, harm, fairness
part proofs/crowding, proofs/matching, proofs/starving, proofs/evenness

import ./console/beam
import ./console/hardware
import ./console/rules
import ./console/shape
import ./planner/any_plan { every_plan_takes_room, is_plan_for, rows_of }
import ./planner/check
import ./planner/contest {
  Competitor, Contest, has_a_turn, has_the_longest_wait, ids_name_objects, is_offered_first,
  is_together_with,
}
import ./planner/ids { IdSet }
import ./planner/objects {
  GroupSet, are_valid, drawn_of, has_essential_part, is_report_on, shows, takes_turns,
}
import ./planner/planner { Plan, Planner }
import ./planner/queue { Queue, Waits, is_by_wait, place, places_match, settles_ties }
import ./planner/room { count_in_band, eight_have_room, fewer_have_room, has_room }
import ./planner/turns { Offers, Turns }

pub type WriteCycles = hardware.WriteCycles

pub type Height = shape.Height

pub const screen_width = hardware.screen_width
pub const screen_height = hardware.screen_height
pub const slot_count = hardware.slot_count
pub const shape_width = shape.shape_width
pub const max_shape_height = shape.max_shape_height
pub const max_objects = ids.max_objects
pub const max_groups = objects.max_groups

pub type Shape = shape.Shape
pub type ArtError = shape.ArtError
pub type Timing = hardware.Timing
pub type Line = hardware.Line
pub type Slot = hardware.Slot
pub type Palette = hardware.Palette
pub type Register = hardware.Register
pub type Write = hardware.Write
pub type Picture = hardware.Picture
pub type Id = ids.Id
pub type Group = objects.Group
pub type Object = objects.Object
pub type ObjectError = check.ObjectError

pub type Frame { plan: Plan, pub readonly picture: Picture }

// Returns the register writes, in the order that they're made.
pub fn Frame.writes(self) -> [Write] { @plan.writes() }

// Returns the ids that were left out, from the lowest up. An object that has no pixel on the
// screen isn't one of them.
pub fn Frame.left_out(self) -> [Id] { @plan.left_out() }

// Returns the groups whose parts on the screen couldn't be loaded, from the lowest up. One with an
// essential part is judged with nothing else there, and any other beside the essential objects that
// were drawn. In this frame, their parts competed as if they had no group.
pub fn Frame.too_big(self) -> [Group] { @plan.too_big() }

// It holds all the memory that a frame needs, and remembers whose turn it is. So keep one for the
// whole game.
pub type Multiplexer { planner: Planner, frame: Frame }

pub fn Multiplexer.new(timing: Timing) -> Multiplexer {
  claim never panics
  claim result.is_new(timing)

  frame = Frame { plan: Plan.new(), picture: [[0; screen_width]; screen_height] }
  Multiplexer { planner: Planner.new(timing), frame }
}

// It plans for this timing, and nobody has waited or been on the screen yet.
pub spec fn Multiplexer.is_new(self, timing: Timing) -> Bool {
  @planner.entries.timing == timing and @planner.turns.is_fresh() and @planner.on_screen == IdSet {}
}

// Draws the next frame, and lends it until the next call. The objects can come in any order. Where
// two overlap, the one with the greater y is in front, and then the one with the greater id. A
// frame that's refused changes nothing.
pub fn Multiplexer.draw(edit self, objects: [Object], shapes: [Shape]) -> edit Frame
    fails ObjectError {
  @advance(objects, shapes)
  @frame
}

// This is apart from `draw` because a function that lends its result can't have claims.
fn Multiplexer.advance(edit self, objects: [Object], shapes: [Shape]) fails ObjectError {
  claim fails == not are_valid(objects, shapes)
  claim if fails { identical(self, old self) }

  claim never panics except [turns.wait_overflows]
  claim if succeeds {
    rules.is_legal(@frame.writes(), shapes, old @planner.entries.timing)
  }

  // The picture is what those writes draw.
  claim if succeeds {
    writes = @frame.writes()
    every y in 0..screen_height {
      every x in 0..screen_width {
        @frame.picture[y][x] == rules.color_after(writes, writes.size, shapes, x, y)
      }
    }
  }

  // Each object on the screen is either drawn whole or reported, and only those drawn are loaded.
  claim if succeeds { is_report_on(@frame.left_out(), objects, shapes) }
  claim if succeeds {
    drawn = drawn_of(objects, shapes, @frame.left_out())
    shows(@frame.picture, drawn, shapes)
      and is_plan_for(@frame.writes(), drawn, shapes)
      and @frame.writes().size == hardware.registers_per_slot * drawn.size
  }

  // A group is drawn whole or left out whole, unless it's too big, and the frame lists just those.
  claim if succeeds {
    @planner.contest(objects, shapes).splits_nobody(@frame.left_out())
  }

  claim if succeeds {
    @planner.contest(objects, shapes).is_list_of_too_big(@frame.too_big())
  }

  claim if succeeds {
    @planner.contest(objects, shapes).is_judged_by(drawn_of(objects, shapes, @frame.left_out()))
  }

  // A newcomer is on the screen and wasn't in the last frame. Places are offered by wait, and the
  // newcomers win ties.
  claim if succeeds {
    every id: Id {
      @planner.on_screen.has(id) == @planner.contest(objects, shapes).is_on_screen(id)
    }
  }

  claim if succeeds {
    newcomers = @planner.on_screen.without(old @planner.on_screen)
    @planner.contest(objects, shapes).is_offered_by(@planner.offers, old @planner.turns, newcomers)
  }

  // A group or a single object is only left out if there's no room for it beside the drawn objects
  // that outrank it.
  claim if succeeds {
    drawn = drawn_of(objects, shapes, @frame.left_out())
    @planner.contest(objects, shapes).has_no_room_for(@frame.left_out(), drawn, @planner.offers)
  }

  claim if succeeds {
    drawn = drawn_of(objects, shapes, @frame.left_out())
    newcomers = @planner.on_screen.without(old @planner.on_screen)
    takes_turns(old @planner.turns, @planner.turns, newcomers, drawn, @frame.left_out())
  }

  claim @planner.entries.timing == old @planner.entries.timing

  @planner.plan(objects, shapes, edit @frame.plan)
  beam.run(@frame.plan.writes(), shapes, @planner.entries.timing, edit @frame.picture) catch _ {
    panic("the beam refused a write that was planned")
  }
}
