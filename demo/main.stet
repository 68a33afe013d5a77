// Plays a scene of sixty objects, and reports how its flicker was shared.
import sprites { Multiplexer }
import ./reef

fn main() {
  var multiplexer = Multiplexer(reef.timing)
  var times_hidden = [0; reef.object_count], waits = [0; reef.object_count]
  var longest_wait = 0, most_drawn = 0, most_left_out = 0

  for number in 0..reef.frame_count {
    frame = multiplexer.draw(reef.objects_at(number), reef.shapes)

    most_drawn = max(most_drawn, frame.writes().count(write => write.register is :y(_)))
    most_left_out = max(most_left_out, frame.left_out().size)
    for id in frame.left_out() { times_hidden[id] += 1 }
    for id, edit wait in waits {
      wait = if frame.left_out().has(sprites.Id(id)) { wait + 1 } else { 0 }
      longest_wait = max(longest_wait, wait)
    }
  }

  Console.print(
    "{reef.frame_count} frames of {reef.object_count} objects in {sprites.slot_count} slots"
  )
  Console.print("most drawn in a frame: {most_drawn}")
  Console.print("most left out of a frame: {most_left_out}")
  Console.print("most frames in a row that one was left out: {longest_wait}")
  Console.print("times the submarine was left out: {times_hidden[..2].sum()}")
}
