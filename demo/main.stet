// Plays a scene of sixty objects, and reports how its flicker was shared.
import cli
import io
import sprites { Frame, Id, Multiplexer }
import ./gif { Gif }
import ./reef
import ./view

// Plays a scene of sixty objects in eight slots.
data Options {
  gif: cli.File?,  // also save the frames as an animated GIF
}

Options is cli.Cli

type Tally {
  waits: [Int; reef.object_count] = [0; reef.object_count],
  longest_wait: Int = 0,
  most_drawn: Int = 0,
  most_left_out: Int = 0,
  submarine_left_out: Int = 0,
  whale_left_out: Int = 0,
  whale_in_pieces: Int = 0,
}

fn Tally.add(edit self, frame: Frame) {
  left_out = frame.left_out()
  @most_drawn = max(@most_drawn, frame.writes().count(write => write.register is :y(_)))
  @most_left_out = max(@most_left_out, left_out.size)
  @submarine_left_out += left_out.count(id => id < 2)
  if left_out.any(id => reef.is_whale(id)) {
    is_loaded = frame.writes().any(write => write.register == :palette(reef.whale_palette))
    if is_loaded { @whale_in_pieces += 1 } else { @whale_left_out += 1 }
  }

  for id, edit wait in @waits {
    wait = if left_out.has(Id(id)) { wait + 1 } else { 0 }
    @longest_wait = max(@longest_wait, wait)
  }
}

fn Tally.report(self) -> Text {
  """
    {reef.frame_count} frames of {reef.object_count} objects in {sprites.slot_count} slots
    most drawn in a frame: {@most_drawn}
    most left out of a frame: {@most_left_out}
    most frames in a row that one was left out: {@longest_wait}
    times the submarine was left out: {@submarine_left_out}
    times the whale was left out whole: {@whale_left_out}
    times the whale was drawn with a part missing: {@whale_in_pieces}
    """
}

// Draws each frame of the scene, and passes it to `show`.
fn play(show: fn(Frame)) -> Tally {
  var multiplexer = Multiplexer(reef.timing), tally = Tally {}
  for number in 0..reef.frame_count {
    frame = multiplexer.draw(reef.objects_at(number), reef.shapes)
    tally.add(frame)
    show(frame)
  }

  tally
}

fn main() -> u8 {
  options = cli.read<Options>("reef") catch e { return cli.report(e) }

  var film = Gif.new(view.width, view.height, view.colors)
  tally =
    play(frame => if options.gif is not none { film.add_frame(view.pixels(frame, reef.shapes)) })
  if options.gif is some(file) { io.save(file.path(), film.finish()) }

  Console.print(tally.report())
  0
}
