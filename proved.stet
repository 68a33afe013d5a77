// This file is only here for its proofs, which make the calls that a game would.
import ./planner/objects { are_valid, drawn_of, is_report_on, shows }
import ./planner/turns { wait_overflows }
import ./sprites { Frame, Multiplexer, Object, Shape, Timing }

// Starts a multiplexer, draws a frame, and reads each of its parts.
pub fn first_frame(timing: Timing, objects: [Object], shapes: [Shape]) -> (Size, Size, Size, u8) {
  claim never allocates
  claim never frees
  claim terminates
  claim never panics except [wait_overflows]

  var multiplexer = Multiplexer(timing)
  next_frame(edit multiplexer, objects, shapes)
}

// The same, for a multiplexer in any state.
pub fn next_frame(
  edit multiplexer: Multiplexer,
  objects: [Object],
  shapes: [Shape],
) -> (Size, Size, Size, u8) {
  claim never allocates
  claim never frees
  claim terminates
  claim never panics except [wait_overflows]

  frame = multiplexer.draw(objects, shapes)
  (frame.writes().size, frame.left_out().size, frame.too_big().size, frame.picture[0][0])
}

// The frame that `draw` lends is the one that `Multiplexer.advance` has its claims about.
pub fn lent_frame(edit multiplexer: Multiplexer, objects: [Object], shapes: [Shape]) -> Frame {
  claim succeeds == are_valid(objects, shapes)
  claim if succeeds { is_report_on(result.left_out(), objects, shapes) }
  claim if succeeds {
    shows(result.picture, drawn_of(objects, shapes, result.left_out()), shapes)
  }

  multiplexer.draw(objects, shapes)
}
