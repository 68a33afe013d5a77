# Sixty Sprites From Eight
`sprites` is a Stet package that shows up to 64 objects on a toy console with eight sprite slots. Once the beam has passed an object, its slot is rewritten for another further down. Give it each frame's objects, and it returns the register writes, the picture that a simulated beam makes of them, and the objects that it had to leave out. Those take turns, so the flicker is shared.

## Using it
Add it to your project with `stet add PATH_TO_THIS_FOLDER toy/sprites`.

```stet
import toy/sprites { Id, Multiplexer, Object, Shape, Timing }

// A pixel is a hex digit, or a dot where it's transparent.
const shapes = [Shape.parse(".11.\n1221\n1221\n.11.")]
const timing = Timing.uniform(write_cycles: 8, line_cycles: 20, blank_cycles: 256)

fn main() {
  // Ten objects in a row are two too many. The first one mustn't flicker.
  var objects = List.filled_by(10, n => Object { id: Id(n), x: i16(20 * n), y: 50 })
  objects[0].is_essential = true

  // Keep one multiplexer for the whole game, since it remembers whose turn it is.
  var multiplexer = Multiplexer(timing)
  for _ in 0..3 {
    frame = multiplexer.draw(objects, shapes)
    pixel = frame.picture[51][1]
    Console.print("{frame.writes().size} writes, pixel {pixel}, left out {frame.left_out()}")
  }
}
```
```text
32 writes, pixel 2, left out [8, 9]
32 writes, pixel 2, left out [6, 7]
32 writes, pixel 2, left out [4, 5]
```

An `Object` also has a `shape`, which is a position in `shapes`, and a `palette`. Its `id`, from 0 to 63, says which object it is from frame to frame, so the list can be in any order. `draw` fails if two objects share an id or one's shape doesn't exist.

The demo sends a submarine through a school of fish. Its GIF has a chart beside the picture, which shows what each slot draws on each line, and in white where it's rewritten.

    stet build demo/main.stet -o tmp/reef && tmp/reef --gif tmp/reef.gif

## The console
- The screen is 256 by 224, and is read as `picture[y][x]`. A pixel is `16 * palette + the shape's pixel`, or 0 where there's no object.
- A shape is 16 pixels wide and 1 to 32 tall. Only the edges of the screen cut it off.
- A slot has four registers: x, shape, palette and y. Writing y arms the slot, which is then in use until its last row is drawn. A slot that was armed later is drawn in front.
- Writes are made in the spare cycles just before a line, and line 0's are the vertical blank. If your lines differ, set each of `Timing.spare_cycles`.

## Who is drawn
Essential objects are offered a place first. Within each kind, the next is the one that has been left out of the most frames since it was last drawn. Two that tie keep the order that they had in the last frame. An object is accepted if it and all those accepted before it can be loaded in time, at four writes each. That test is exact, so an object is never left out where some other choice of slots or lines would have made room.

So a row of n equal objects, with time to load eight, shows each in 8 of every n frames. If nothing is essential and the vertical blank can load eight slots, no object is left out more than seven frames running.

## What's proved, and what's tested
**Proved**
- Making a multiplexer, drawing a frame and reading it never allocate or free memory, and never loop forever.
- A frame is refused exactly when two objects share an id or one's shape doesn't exist, and a refused frame changes nothing.
- The simulated beam never panics, and accepts no write list that rewrites a slot in use or overspends a line's cycles.

**Checked on every call.** Each frame's writes go through that beam, and `draw` would panic sooner than return a list that it refused. The planner also keeps some range checks.

**Only tested**
- That the planner never trips those checks.
- That objects are drawn whole, in the right order, or else reported as left out.
- Everything under "Who is drawn".
- That sorting only pays for the objects that have passed each other since the last frame.

Generated games are compared, pixel by pixel, with a model that paints each object directly and leaves one out only when counting shows that no plan could load it (tests/model.tests).

## Speed
On one x86-64 server core, a frame of 60 objects takes 5 to 8 µs, of which about 2 are spent clearing the picture. With 64 of the tallest objects jumping about at random, it takes 8 to 11. A multiplexer is one value of about 70 KB. To time it on your machine:

    stet build bench/main.stet -o tmp/bench && tmp/bench
