// Times one whole frame, from its objects to its picture, in a few kinds of scene.
import random
import sprites { Group, Id, Multiplexer, Object, Shape, Timing }
import extra/timing

const console_timing = Timing.uniform(write_cycles: 8, line_cycles: 20, blank_cycles: 256)
const row = "..1234..5678abc.\n"

// The last is slow to find on the screen, since only its bottom row has pixels.
const shapes = [row.repeat(8), row.repeat(16), row.repeat(32), "\n".repeat(31) + row].map(
  art => Shape.parse(art)
)

// There are too many frames for the processor to learn their branches.
const frame_count = 2000

// The objects wander within the first `band` lines, by up to `speed` lines a frame. They're in
// groups of `parts`, if that's given. In each frame, `away` of them are picked to be off the
// screen, so about that many are newcomers in the next.
fn scene(
  count: Int,
  shape: u8,
  band: Int,
  speed: Int,
  parts: Int? = none,
  away: Int = 0,
) -> timing.Inputs<List<Object>> {
  var rng = random.new(1), frames = List<List<Object>>()
  var objects = List.filled_by(count, id => Object {
    id: Id(id),
    x: i16(rng.below(260) - 10),
    y: i16(rng.below(band)),
    shape,
    is_essential: id < 4,
    group: parts.map(size => Group(id / size)),
  })

  for _ in 0..frame_count {
    for edit object in objects {
      object.y = i16((object.y + rng.below(2 * speed + 1) - speed).floor_mod(band))
    }

    var frame = objects
    for _ in 0..away { frame[rng.below(count)].x = 256 }
    frames.push(frame)
  }

  timing.inputs(frames)
}

fn main() {
  scenes = [
    ("no objects", scene(0, shape: 0, band: 216, speed: 2)),
    ("60 small, spread out", scene(60, shape: 0, band: 216, speed: 2)),
    ("60 medium, spread out", scene(60, shape: 1, band: 208, speed: 2)),
    ("60 medium, in a crowd", scene(60, shape: 1, band: 40, speed: 2)),
    ("64 tall, jumping about", scene(64, shape: 2, band: 208, speed: 208)),
    ("64 tall, nearly blank", scene(64, shape: 3, band: 208, speed: 208)),
    ("60 medium, ten groups", scene(60, shape: 1, band: 208, speed: 2, parts: 6)),
    ("64 tall, 64 groups", scene(64, shape: 2, band: 208, speed: 208, parts: 1)),
    ("64 tall, one too big", scene(64, shape: 2, band: 208, speed: 208, parts: 64)),
    ("60 medium, one new", scene(60, shape: 1, band: 208, speed: 2, away: 1)),
    ("64 in a crowd, many new", scene(64, shape: 1, band: 40, speed: 2, away: 40)),
    ("64, groups breaking up", scene(64, shape: 1, band: 12, speed: 2, parts: 8, away: 16)),
  ]

  var multiplexer = Multiplexer(console_timing)
  report = timing.run((edit bench) => {
    for (name, frames) in scenes {
      bench.time(name, frames, objects => multiplexer.draw(objects, shapes).left_out().size)
    }
  })

  Console.print(report.text())
}
