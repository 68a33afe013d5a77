# Reviews

## 2027-01-07, of commit 3eb8b86
**No bug found.**

### What was tried
- A separate program that adds the package as README.md says. Both of README.md's examples print what it shows.
- 60,000 frames of 2,000 generated games, against a new model with its own test of who fits. The ids left out, the groups too big, the pictures' checksums and the refusals all agreed, and a second beam accepted every write. The games had timings of no cycles, of 2^32 - 1 and of uneven lines; x and y at the screen's edges and an i16's limits; blank and sparse shapes, up to 300 of them; and up to 64 objects in shuffled lists, with ties, changing groups, essential parts and newcomers.
- Rows of 9 to 64, where each object is drawn in exactly 8 of any n frames running.
- 100 games with no newcomers after the first frame, whose answers matched a model with no head start.
- README.md's two walls at every height, the benchmark, and the demo, whose GIF has 300 frames that each unpack to the right size.

### For the owner to decide
Each of these follows README.md and NOTES.md, but could hurt a game. The worst is first. They use README.md's timing, and ordinary solid blocks of 16 by 16 at y = 50 unless they say otherwise.

1. **One essential object can hide a whole boss for good.** Make one group of README.md's wall, 4 wide and 3 tall, and put an essential player at x = 200, y = 58, well clear of it. The boss is left out of all 600 frames tried, and `too_big()` is empty, since it would fit alone. The player hides it from any y from 50 to 82. With no group, one part blinks at a time. Likewise a boss 8 wide is never seen beside the player, while one 9 wide is too big and so is mostly seen. Should a group that can't fit beside the essential objects break up, as one that's too big does?
2. **A spark can be missed every time in a dense crowd,** which is NOTES.md's open question. Show ids 0 to 15, and in every second frame a spark with an unused id. All 48 sparks are missed, or 50 of 100 if they share an id. The ticket, as it's written, would draw them all. With a group, nine objects are enough: show ids 0 to 7 as a group and 8 alone for two frames, then add 63, and [8, 63] are left out.
3. **Making that spark essential, as README.md suggests, can blink the player.** An essential newcomer wins ties against other essential objects too. If the wall in 1 is an essential player, a new essential spark at y = 58 takes all twelve parts out of that frame.
4. **A group that has a new part in every frame needn't take its share of the flicker.** Three groups of three in a row are each left out of 100 of 300 frames. If one swaps a part between two ids in each frame, as an animation might, they're left out of 0, 150 and 150.
5. **A reused id inherits the last object's history.** Hide id 8 behind eight essential objects for 5 frames, and take it away for 100. Hide id 9 for 3, then free one slot and bring 8 back: 9 is left out, though it's the only one that the player has been missing. And a bullet that takes over id 8 with no frame between gets no head start, so it's the one dropped on joining ids 0 to 7.
6. **Four writes for every load costs some flicker.** Show ids 0 to 7, and 8 to 11 at y = 68, right below 0 to 3. The frame leaves out [9, 10, 11], though writing just y again would draw all twelve.
7. **An essential object can be left out of every frame with nothing else there.** With 31 cycles in the vertical blank, one at y = 0 is never drawn. It's reported as left out, and the timing isn't refused.
