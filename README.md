# Sixty Sprites From Eight
`sprites` is a Stet package that shows up to 64 objects on a toy console with eight sprite slots. Once the beam has passed an object, its slot is rewritten for another further down. Give it each frame's objects, and it returns the register writes, the picture that a simulated beam makes of them, and the objects that it had to leave out. Those take turns, so the flicker is shared.

## Using it
Add it to your project with `stet add PATH_TO_THIS_FOLDER toy/sprites`.

```stet
import toy/sprites { Id, Multiplexer, Object, Shape, Timing }

// A pixel is a hex digit, or a dot where it's transparent.
const shapes = [Shape.parse(".11.\n1221\n1221\n.11.")]
const timing = Timing.uniform(write_cycles: 8, line_cycles: 20, blank_cycles: 256)

fn main() {
  // Ten objects in a row are two too many. The first one mustn't flicker.
  var objects = List.filled_by(10, n => Object { id: Id(n), x: i16(20 * n), y: 50 })
  objects[0].is_essential = true

  // Keep one multiplexer for the whole game, since it remembers whose turn it is.
  var multiplexer = Multiplexer(timing)
  for _ in 0..3 {
    frame = multiplexer.draw(objects, shapes)
    pixel = frame.picture[51][1]
    Console.print("{frame.writes().size} writes, pixel {pixel}, left out {frame.left_out()}")
  }
}
```
```text
32 writes, pixel 2, left out [8, 9]
32 writes, pixel 2, left out [6, 7]
32 writes, pixel 2, left out [4, 5]
```

An `Object` also has a `shape`, which is a position in `shapes`, and a `palette`. Its `id`, from 0 to 63, says which object it is from frame to frame, so the list can be in any order. `draw` fails if two objects share an id or one's shape doesn't exist.

### Groups
A character that's larger than one shape is made of several objects. Give them the same `group`, from 0 to 63, and they take their turn as one, so it's drawn whole or not at all. Group numbers are unrelated to ids, and can change between frames.

```stet
import toy/sprites { Id, Multiplexer, Object, Shape, Timing }

const shapes = [Shape.parse("1111111111111111\n".repeat(16))]
const timing = Timing.uniform(write_cycles: 8, line_cycles: 20, blank_cycles: 256)

fn main() {
  // A boss of three parts is in a row with eight bullets.
  var objects = List.filled_by(11, n => Object { id: Id(n), x: i16(16 * n), y: 50 })
  for edit part in objects[6..9] { part.group = 0 }

  var multiplexer = Multiplexer(timing)
  for number in 0..4 {
    // A boss that's eleven parts wide could never be loaded.
    if number == 3 {
      for edit part in objects { part.group = 0 }
    }

    frame = multiplexer.draw(objects, shapes)
    Console.print("left out {frame.left_out()}, too big {frame.too_big()}")
  }
}
```
```text
left out [6, 7, 8], too big []
left out [5, 9, 10], too big []
left out [2, 3, 4], too big []
left out [0, 1, 8], too big [0]
```

A group with an essential part is too big if its parts on the screen couldn't be loaded even with nothing else there. Any other group is too big if they can't be loaded along with the essential objects that the frame draws, whether those are marked or are essential through their group. Essential objects that are left out don't count, and nor do ordinary ones.

So that a group that's too big doesn't vanish, its parts compete in that frame as if they had no group, and `frame.too_big()` lists its number. That depends on the timing too: with the one above, a wall of these blocks fits by itself if it's 4 wide and 3 tall, and not if it's 5 wide and 2 tall. If an essential player comes level with the first, it's too big as well, and blinks one part at a time.

### Newcomers
An object that has just come onto the screen, such as a bullet or a spark, gets a head start, with nothing for you to set. If a ninth object joins a row of eight, it's drawn at once, and the other eight each blink before it does.

A newcomer still gives way to essential objects, unless it's one too, and to any of its own kind that has been hidden longer, so that a stream of bullets can't hide anything for good. So a spark can still be missed where those fill its lines, as they do in a row of sixteen. Making it essential gets it seen there, but that can cost the player a frame, as the next section says.

### Limits, and what to do about them
These use the timing and the blocks of 16 by 16 above.

**Essential objects can hide an ordinary one for good.** Eight in a row do, but it can take fewer. An essential player that's 4 blocks wide and 2 tall, at y = 50, hides a lone block at y = 58 in every frame. Its lower row has to be loaded while its upper row is still being drawn, so it needs all eight slots where they meet. No wait lifts an ordinary object above an essential one.
- Build the player from fewer parts. The same one made of four shapes that are 32 tall hides no lone block, and nor does one that's 3 blocks wide.
- If you can choose the timing, give each line more cycles. Here, 32 are enough.

**An essential spark can take an essential player out of a frame.** The two are equals, and the newcomer wins their tie. If the player is a group that's 4 blocks wide and 3 tall, a spark at y = 58 costs it all twelve parts.
- Put the spark in the player's group, and mark every part essential. If they don't fit together, the group is too big, and here just one part blinks. Marking every part and using no group does the same.
- Build the player from fewer parts. With its top two rows made of four tall shapes, there's room for both.
- Leave the spark ordinary, if it's better to miss it than to blink the player.

**In a dense row, an object can go its whole life unseen,** such as one that lasts 2 frames in a row of 24. It doesn't go ahead of those that have been hidden longer.
- Keep it on the screen for eight frames. If nothing is essential and there are no groups, it's drawn in at least one of them.
- Or make it essential, and allow for the limit above.

### The demo
The demo sends a submarine and a whale through a school of fish. The submarine is essential, and the whale is a group of six parts, which blinks whole. Its GIF has a chart beside the picture, which shows what each slot draws on each line, and in white where it's rewritten.

    stet build demo/main.stet -o tmp/reef && tmp/reef --gif tmp/reef.gif

## The console
- The screen is 256 by 224, and is read as `picture[y][x]`. A pixel is `16 * palette + the shape's pixel`, or 0 where there's no object.
- A shape is 16 pixels wide and 1 to 32 tall. Only the edges of the screen cut it off.
- A shape that's read from art ends at its last row that has a colored pixel, and its `height` says so. With no colored pixel, it's one row tall. Blank rows above or between pixels stay, and still hold the slot. To free it, cut those above from your art and add as many to y, though that also brings the object forward. Every row of the art counts toward the limits of 16 and 32, blank or not.
- A slot has four registers: x, shape, palette and y. They start each frame at 0, and keep what's written to them. Writing y arms the slot, which is then in use until its last row is drawn. A slot that was armed later is drawn in front.
- Writes are made in the spare cycles just before a line, and line 0's are the vertical blank. If your lines differ, set each of `Timing.spare_cycles`.

## Who is drawn
An object is on the screen if it would color at least one pixel there. Any other takes no slot, and isn't reported as left out.

Essential objects are offered a place first. Within each kind, the next is the one that has been left out of the most frames since it was last drawn. Two that tie keep the order that they had in the last frame. An object is accepted if it and all those accepted before it can be loaded in time, at four writes each. That test is exact, so an object is never left out where some other choice of slots or lines would have made room for those writes. A load never skips a register that's already right, though that could make more.

A newcomer is an object that's on the screen and wasn't in the last frame, whether it was missing from the list or had no pixel there. In the first frame, they all are. One that was left out, or has moved or changed its shape, isn't new, and a refused frame doesn't count as the last. Before places are offered, the newcomers move to the front of the order that breaks ties, keeping their order among themselves. Later ties keep that new order.

A group that isn't too big is one competitor. It's essential if any part is, even one that's off the screen. It's offered a place once, when the first of its parts on the screen would be, and is accepted if all those parts fit. Otherwise they're all reported, and take no room from later objects. A group's wait is the longest of its parts' on the screen, and a new part counts as having that wait, so it wins the group's ties. Waits still belong to ids, and groups make no difference to which object is in front.

So without groups, a row of n equal objects, with time to load eight, shows each in 8 of every n frames. If nothing is essential and the vertical blank can load eight slots, no object is left out more than 63 frames running, or seven in frames without groups, however many newcomers there are.

## What's proved, and what's tested
These words are used below:
- A *competitor* is a group that isn't too big, or any object that isn't a part of one.
- There's *room* for some objects if every band of the screen has the spare cycles for the loads that must be made in it, at four writes an object.
- An id's *wait* is the number of frames that it has been left out of since it was last drawn. It's *waiting* if that isn't 0.
- Two objects with no group *match* if they have the same y and height. So do two groups that aren't too big, if their parts on the screen pair off in that way.
- Two competitors are of one *kind* if both are essential or both are ordinary.

**Proved,** for every timing, every frame and whatever frames came before.

Drawing a frame:
- Making a multiplexer, drawing a frame and reading it never allocate or free memory, and never loop forever. They never panic either, unless a wait overflows, at 2^63 frames.
- A frame is refused exactly when two objects share an id or one's shape doesn't exist, and a refused frame changes nothing.
- The writes are in order, keep to each line's spare cycles, never touch a slot that's in use, and arm each slot in time for its top row. There are four for each object that's drawn, and no others, and the picture is what they draw.
- Each object on the screen is either drawn whole or reported as left out, and no other id is reported.
- Every pixel is that of the foremost drawn object that covers it, or 0 if none does. The greater y is in front, and then the greater id.
- A group is never drawn with a part missing, unless the frame lists it as too big. The list is lowest first, and has just the groups whose parts on the screen have no room: by themselves if the group has an essential part, and otherwise beside the drawn objects that count as essential.
- Ids are sorted down the screen starting from the last frame's order, and the sort counts one move for each pair that's out of order.
- The simulated beam refuses exactly the lists of writes that break the console's rules, and paints every pixel of the others as those rules say.

Shapes:
- A shape has no colored pixel below its height, and has one in its last row unless it's one row tall.

Who is left out:
- A competitor is left out only if no list of writes could load it along with the drawn objects that outrank it. That covers any slots, lines and order, at four writes an object.
- Rank is as "Who is drawn" says: essential first, then the longest wait, then newcomers, then the last frame's order. A group has the rank of its first part on the screen, and newcomers stay ahead in the next frame's ties.
- Nothing flickers if there's room for everything on the screen.
- An ordinary group is never left out just for the essential objects, unless the frame lists it as too big.
- No essential object flickers, nor any other part of its group, if there's room for all of those.
- No newcomer is left out if there's room for just the objects that are new, essential or waiting, with the other parts of their groups.

How flicker is shared:
- Between two competitors that match, an essential one never loses to an ordinary one. Within a kind, a longer wait never loses to a shorter one. If their waits are the same too, one that's new, or has a new part, never loses to one that has nothing new.
- While two competitors match, are of one kind and keep the same ids on the screen, they're left out equally often, give or take one frame.
- While nothing is essential and the vertical blank can load eight slots, an object moves up each time it's left out: fewer of the other 63 ids have waited as long as it has, and at least eight fewer if the frame has no groups. So it can't be left out more than 63 frames running, or seven without groups.

The claims are on `Multiplexer.advance` in sprites.stet, and in harm.stet, fairness.stet and proved.stet. The sort's is in planner/planner.stet, a shape's are in console/shape.stet, and the beam's are in console/beam.stet. What their words mean is in console/rules.stet, `Shape.color`, and objects.stet, contest.stet, room.stet, any_plan.stet and turns.stet in planner/.

**Where the proofs stop**
- Once anything is essential, there's no limit on a wait. One essential player can hide an ordinary object for as long as they share lines, even one that's a part of a group that's too big.
- Flicker is only proved even between competitors that match. Others can fare very differently, even where they share lines, and so can one that keeps coming back as a newcomer or gaining new parts. Two groups stop matching in a frame that lists them as too big, so their count starts again after it.
- The proofs take console/rules.stet to be the console, start from a shape's rows and not its art, and say nothing about speed.
- The beam still checks each write as it runs, though it's proved never to refuse one of the multiplexer's.

**Only tested**
- That a row of n is each drawn in exactly 8 of every n frames.
- That the head start changes nothing in a game where nothing comes onto the screen after the first frame.
- The examples under "Limits, and what to do about them".
- That `Shape.parse` puts each pixel of the art in its place and gives a true reason for refusing it, though it's proved never to panic, and that `Timing.uniform` fills in each line.
- Which object an error names, and which slot and lines a load is given among those that would do.
- That an object keeps its place in the sort while it's away.
- The demo and its GIF.

Generated games are compared, pixel by pixel, with a model that paints each object directly and leaves one out only when counting shows that no plan could load it (tests/model.tests). Between frames they change every field of an object, including its group, and the shapes themselves, and offer frames that have to be refused.

## Speed
On one x86-64 server core, a frame of 60 objects takes 5 to 8 µs, of which about 2 are spent clearing the picture. With 64 of the tallest objects jumping about at random, it takes 8 to 11. Putting every object in a group adds 1 to 2, and newcomers add less than half of one, or about 2 in a frame where all 64 are new and in groups. A multiplexer is one value of about 70 KB. To time it on your machine:

    stet build bench/main.stet -o tmp/bench && tmp/bench
