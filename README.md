# Sixty Sprites From Eight
`sprites` is a Stet package that shows up to 64 objects on a toy console that has only eight sprite slots. Once the beam has passed an object, the package rewrites that slot for another object further down the screen. You give it each frame's objects. It returns the register writes, the picture that a simulated beam makes of them, and the objects that it had to leave out. Objects take turns at being left out, so they share the flicker.

## Drawing a game's frames
Add the package to your project with `stet add PATH_TO_THIS_FOLDER toy/sprites`. Then make one `Multiplexer`, and call `draw` once for each frame.

```stet
import toy/sprites { Id, Multiplexer, Object, Shape, Timing }

// A pixel is a hex digit, or a dot where it's transparent.
const shapes = [Shape.parse(".11.\n1221\n1221\n.11.")]
const timing = Timing.uniform(write_cycles: 8, line_cycles: 20, blank_cycles: 256)

fn main() {
  // Ten objects in a row are two too many. The first one mustn't flicker.
  var objects = List.filled_by(10, n => Object { id: Id(n), x: i16(20 * n), y: 50 })
  objects[0].is_essential = true

  // Keep one multiplexer for the whole game, since it remembers whose turn it is.
  var multiplexer = Multiplexer(timing)
  for _ in 0..3 {
    frame = multiplexer.draw(objects, shapes)
    pixel = frame.picture[51][1]
    Console.print("{frame.writes().size} writes, pixel {pixel}, left out {frame.left_out()}")
  }
}
```
```text
32 writes, pixel 2, left out [8, 9]
32 writes, pixel 2, left out [6, 7]
32 writes, pixel 2, left out [4, 5]
```

An object's `id`, from 0 to 63, says which object it is from frame to frame, so the list can be in any order. Its `x` and `y` are those of its top left corner. It also has a `shape`, which is a position in `shapes`, and a `palette`. Both are 0 unless you set them. Where two objects overlap, the one with the greater y is in front, and then the one with the greater id.

The frame is lent to you until the next call of `draw`. That call fails if two objects share an id, or if an object's shape doesn't exist. A frame that's refused changes nothing.

## The console
- The screen is 256 by 224, and you read it as `picture[y][x]`. A pixel is `16 * palette + the shape's pixel`, or 0 where there's no object.
- A shape is 16 pixels wide and 1 to 32 tall. Only the edges of the screen cut it off.
- A slot has four registers: x, shape, palette and y. They start each frame at 0, and keep what's written to them. Writing y arms the slot, which is then in use until its last row is drawn. A slot that was armed later is drawn in front.
- Writes are made in the spare cycles just before a line. The cycles before line 0 are the vertical blank. `Timing.uniform` gives every other line the same number. If your lines differ, set each of `Timing.spare_cycles`.

`Shape.parse` reads a shape from art, which can have up to 32 rows of up to 16 pixels, counting the blank ones. It drops the blank rows at the bottom, which moves no pixel. So a shape's `height` ends at its last colored row, or is 1 if it has none. Blank rows higher up are kept, and they hold the slot like any others. To free the slot from those at the top, cut them from your art and add as many to y. The greater y may then bring the object in front of others.

## Who is drawn
An object is *on the screen* if it would color at least one pixel there. Any other object takes no slot, and isn't reported as left out.

An object's *wait* is the number of frames that it has been left out of since it was last drawn. In each frame, the objects on the screen are offered a place one at a time, in this order:

1. Objects that are marked `is_essential` go before ordinary ones.
2. Among those of one kind, the longer wait goes first.
3. If the waits are equal, a newcomer goes first (see "Newcomers").
4. Any that still tie keep the order that they had in the last frame.

An object is drawn if there's time to load it along with all those that already have a place. Otherwise it's left out, and the next one gets its offer. Loading an object always takes four writes, even if the slot already holds some of the right values. The test for time is exact, so no other choice of slots or lines would have made room for those four writes.

So if n equal objects with no groups stand in a row, and there's time to load eight, each is drawn in 8 of every n frames.

## Groups
A character that's larger than one shape is made of several objects. Give them the same `group`, from 0 to 63, and the character is drawn whole or not at all. Group numbers are unrelated to ids, and can change between frames. Groups make no difference to which object is in front, or to which frames are refused.

```stet
import toy/sprites { Id, Multiplexer, Object, Shape, Timing }

const shapes = [Shape.parse("1111111111111111\n".repeat(16))]
const timing = Timing.uniform(write_cycles: 8, line_cycles: 20, blank_cycles: 256)

fn main() {
  // A boss of three parts is in a row with eight bullets.
  var objects = List.filled_by(11, n => Object { id: Id(n), x: i16(16 * n), y: 50 })
  for edit part in objects[6..9] { part.group = 0 }

  var multiplexer = Multiplexer(timing)
  for number in 0..4 {
    // A boss that's eleven parts wide could never be loaded.
    if number == 3 {
      for edit part in objects { part.group = 0 }
    }

    frame = multiplexer.draw(objects, shapes)
    Console.print("left out {frame.left_out()}, too big {frame.too_big()}")
  }
}
```
```text
left out [6, 7, 8], too big []
left out [5, 9, 10], too big []
left out [2, 3, 4], too big []
left out [0, 1, 8], too big [0]
```

**A group takes its turn as one.** It's essential if any of its parts is, even one that's off the screen. Waits still belong to ids, and the group has the longest wait of its parts on the screen. It's offered a place once, when the first of those parts would be. If they all fit, they're all drawn. Otherwise they're all reported as left out, and they take no room from later objects.

**A group that's too big is broken up,** so that it doesn't vanish. In that frame its parts compete as if they had no group, and `frame.too_big()` lists its number.
- An essential group is *too big* if its parts on the screen couldn't be loaded even with nothing else there.
- An ordinary group is *too big* if they can't be loaded along with the essential objects that the frame draws. An object that's essential through its group counts here, and one that's left out doesn't.

That depends on the timing as well as the size. With the timing above, a wall of these blocks fits by itself if it's 4 wide and 3 tall, but not if it's 5 wide and 2 tall. If an essential player comes level with the first wall, that one is too big as well, and it blinks one part at a time.

A *competitor* is whatever takes a turn. It's either a group that isn't too big, or an object that isn't a part of such a group.

## Newcomers
An object that has just come onto the screen, such as a bullet or a spark, gets a head start. You don't have to set anything. If a ninth object joins a row of eight, it's drawn at once, and each of the other eight blinks before it does.

A *newcomer* is an object that's on the screen now, and wasn't in the last frame, either because it was missing from the list or because it had no pixel there. So every object is new in the first frame, and one that the game blinks is new each time it comes back. Being left out, moving or changing shape doesn't make an object new. A frame that was refused doesn't count as the last frame.

The head start is that a newcomer wins ties. Before any place is offered, the newcomers move to the front of the order that breaks ties, and keep their order among themselves. They stay ahead in later ties too. A new part of a group counts as having the group's wait, so it wins ties for the whole group.

An ordinary newcomer still gives way to the essential objects, and any newcomer gives way to a longer wait of its own kind. That's why a stream of bullets can't hide anything for good. It also means that a spark can be missed where such objects fill its lines, as they do in a row of sixteen. Making the spark essential gets it seen there, but that can cost the player a frame, as the next section says.

## Limits, and what to do about them
These examples use the timing and the blocks of 16 by 16 from "Groups".

**Essential objects can hide an ordinary one for good.** Eight in a row do, but it can take fewer. An essential player that's 4 blocks wide and 2 tall, at y = 50, hides a lone block at y = 58 in every frame. Its lower row has to be loaded while its upper row is still being drawn, so it needs all eight slots where they meet. No wait lifts an ordinary object above an essential one.
- Build the player from fewer parts. The same one made of four shapes that are 32 tall hides no lone block, and nor does one that's 3 blocks wide.
- If you can choose the timing, give each line more cycles. Here, 32 cycles are enough.

**An essential spark can take an essential player out of a frame.** The two are equals, and the newcomer wins their tie. If the player is a group that's 4 blocks wide and 3 tall, a spark at y = 58 costs it all twelve parts.
- Put the spark in the player's group, and mark every part essential. If they don't fit together, the group is too big, and here just one part blinks. Marking every part and using no group does the same.
- Build the player from fewer parts. With its top two rows made of four tall shapes, there's room for both.
- Leave the spark ordinary, if it's better to miss it than to blink the player.

**In a dense row, an object can go its whole life unseen,** since it doesn't go ahead of those that have been hidden longer. That happens to one that lasts 2 frames in a row of 24 objects.
- Keep it on the screen for eight frames. If nothing is essential and there are no groups, it's drawn in at least one of them.
- Make it essential instead, if the player can afford the limit above.

## What's proved, and what's only tested
This section uses three more words.
- There's *room* for some objects if every band of the screen has the spare cycles for the loads that must be made in it, at four writes an object.
- Two objects with no group *match* if they have the same y and height. So do two groups that aren't too big, if their parts on the screen pair off in that way.
- Two competitors are of one *kind* if both are essential or both are ordinary.

### Proved
These hold for every timing and every frame, whatever frames came before.

**Drawing a frame**
- Making a multiplexer, drawing a frame and reading it never allocate or free memory, and never loop forever. They never panic either, unless a wait overflows after 2^63 frames.
- A frame is refused exactly when two objects share an id or an object's shape doesn't exist. A refused frame changes nothing.
- The writes are in order, keep to each line's spare cycles, never touch a slot that's in use, and arm each slot in time for its top row. There are four for each object that's drawn, and no others. The picture is what they draw.
- Each object on the screen is either drawn whole or reported as left out, and no other id is reported.
- Every pixel is that of the foremost drawn object that covers it, or 0 if none does.
- A group is never drawn with a part missing, unless the frame lists it as too big. The list has just the groups whose parts on the screen have no room, from the lowest up. An essential group is judged by itself, and an ordinary one beside the drawn objects that count as essential.
- The ids are sorted down the screen, starting from the last frame's order. The sort counts one move for each pair that's out of order.
- The simulated beam refuses exactly the lists of writes that break the console's rules. For any other list, it paints every pixel as those rules say.
- A shape has no colored pixel below its height. It has one in its last row, unless it's one row tall.

**Who is left out**
- Places are offered in the order that "Who is drawn", "Groups" and "Newcomers" give.
- A competitor is left out only if no list of writes could load it along with the drawn objects that are ahead of it in that order. That covers any choice of slots and lines, at four writes an object.
- Nothing flickers if there's room for everything on the screen.
- An ordinary group is never left out just for the essential objects, unless the frame lists it as too big.
- If there's room for the essential objects and the other parts of their groups, none of those flickers.
- No newcomer is left out if there's room for just the objects that are new, are essential or have a wait above 0, with the other parts of their groups.

**How flicker is shared**
- Of two competitors that match, an essential one never loses to an ordinary one. If they're of one kind, a longer wait never loses to a shorter one. If their waits are equal too, one that's new or has a new part never loses to one that has nothing new.
- While two competitors match, are of one kind and keep the same ids on the screen, they're left out equally often, give or take one frame.
- While nothing is essential and the vertical blank can load eight slots, an object moves up each time it's left out. That is, fewer of the other 63 ids have waited as long as it has, and at least eight fewer if the frame has no groups. So however many newcomers there are, it can't be left out more than 63 frames running, or seven without groups.

### Where the proofs stop
- Once anything is essential, there's no limit on a wait. One essential player can hide an ordinary object for as long as they share lines, even if that object is a part of a group that's too big.
- Flicker is only proved even between competitors that match. Others can fare very differently, even where they share lines. So can one that keeps coming back as a newcomer, or keeps gaining new parts. Two groups stop matching in a frame that lists them as too big, so their count starts again after it.
- The proofs take console/rules.stet to be the console. They start from a shape's rows and not from its art, and they say nothing about speed.
- The beam still checks each write as it runs, though it's proved never to refuse one of the multiplexer's.

### Only tested
- Each object in a row of n is drawn in exactly 8 of every n frames.
- The head start changes nothing in a game where nothing comes onto the screen after the first frame.
- The examples under "Limits, and what to do about them" behave as it says.
- `Shape.parse` puts each pixel of the art in its place, and gives a true reason when it refuses art. It's proved never to panic.
- `Timing.uniform` fills in each line.
- An error names the right object.
- A load is given the expected slot and lines, among those that would do.
- An object keeps its place in the sort while it's away.
- The demo runs, and writes its GIF correctly.

The tests also play generated games, and compare each frame, pixel by pixel, with a slow model. The model paints each object directly, and leaves one out only when counting shows that no plan could load it. Between frames, the games change every field of an object, and the shapes themselves. They also offer frames that have to be refused.

## The demo
The demo sends a submarine and a whale through a school of fish. The submarine is essential. The whale is a group of six parts, so it blinks whole. The GIF has a chart beside the picture, which shows what each slot draws on each line, and shows in white where the slot is rewritten.

    stet build demo/main.stet -o tmp/reef && tmp/reef --gif tmp/reef.gif

## Speed
On one x86-64 server core, a frame of 60 objects takes 3 to 5 µs. With 64 of the tallest objects jumping about at random, it takes 5 to 7. Putting every object in a group adds 1 to 2. One newcomer adds less than half of one, and a crowd of them adds 1 to 2. A multiplexer is one value of about 70 KB. This times it on your machine:

    stet build bench/main.stet -o tmp/bench && tmp/bench

## Which file holds what
| File | What it holds |
|-|-|
| sprites.stet | It has all that a game imports. The claims about one frame are on `Multiplexer.advance`. |
| harm.stet | It lists what must never happen to a game, one promise at a time. outcome.stet ties those promises to the real `draw`. |
| fairness.stet | It claims that flicker is even over many frames. |
| proved.stet | It claims that a game's calls never allocate, panic or loop forever. |
| proofs/ | It has the lemmas behind harm.stet and fairness.stet, and the proofs that `stet prove` saved. |
| console/ | It has the hardware's numbers, the shapes and the simulated beam. rules.stet says what the console does with a list of writes. |
| planner/planner.stet | It runs a frame's stages in order, and has the claim about the sort. |
| planner/ | The stages are check.stet, entries.stet, choice.stet, height_order.stet and schedule.stet. choice.stet gets its order from lineup.stet and turns.stet, and asks bookings.stet who fits. The words that claims use are defined in objects.stet, contest.stet, room.stet, queue.stet and any_plan.stet. A file that ends in `_proof.stet` has only lemmas and their terms. |
| tests/ | It has the tests of groups, newcomers and limits, the generated games, and the slow model in model.tests. Each module's own tests are beside it. |
| demo/, bench/ | They have the demo and the benchmark. |
| NOTES.md | It lists the rules that must always hold, and the smaller ones that this page leaves out. |
