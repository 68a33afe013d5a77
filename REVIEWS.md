# Reviews

## 2027-01-07, of commit 3eb8b86
**No bug found.**

### What was tried
- A separate program that adds the package as README.md says. Both of README.md's examples print what it shows.
- 60,000 frames of 2,000 generated games, against a new model with its own test of who fits. The ids left out, the groups too big, the pictures' checksums and the refusals all agreed, and a second beam accepted every write. The games had timings of no cycles, of 2^32 - 1 and of uneven lines; x and y at the screen's edges and an i16's limits; blank and sparse shapes, up to 300 of them; and up to 64 objects in shuffled lists, with ties, changing groups, essential parts and newcomers.
- Rows of 9 to 64, where each object is drawn in exactly 8 of any n frames running.
- 100 games with no newcomers after the first frame, whose answers matched a model with no head start.
- README.md's two walls at every height, the benchmark, and the demo, whose GIF has 300 frames that each unpack to the right size.

### For the owner to decide
Each of these follows README.md and NOTES.md, but could hurt a game. The worst is first. They use README.md's timing, and ordinary solid blocks of 16 by 16 at y = 50 unless they say otherwise.

1. **One essential object can hide a whole boss for good.** Make one group of README.md's wall, 4 wide and 3 tall, and put an essential player at x = 200, y = 58, well clear of it. The boss is left out of all 600 frames tried, and `too_big()` is empty, since it would fit alone. The player hides it from any y from 50 to 82. With no group, one part blinks at a time. Likewise a boss 8 wide is never seen beside the player, while one 9 wide is too big and so is mostly seen. Should a group that can't fit beside the essential objects break up, as one that's too big does?
2. **A spark can be missed every time in a dense crowd,** which is NOTES.md's open question. Show ids 0 to 15, and in every second frame a spark with an unused id. All 48 sparks are missed, or 50 of 100 if they share an id. The ticket, as it's written, would draw them all. With a group, nine objects are enough: show ids 0 to 7 as a group and 8 alone for two frames, then add 63, and [8, 63] are left out.
3. **Making that spark essential, as README.md suggests, can blink the player.** An essential newcomer wins ties against other essential objects too. If the wall in 1 is an essential player, a new essential spark at y = 58 takes all twelve parts out of that frame.
4. **A group that has a new part in every frame needn't take its share of the flicker.** Three groups of three in a row are each left out of 100 of 300 frames. If one swaps a part between two ids in each frame, as an animation might, they're left out of 0, 150 and 150.
5. **A reused id inherits the last object's history.** Hide id 8 behind eight essential objects for 5 frames, and take it away for 100. Hide id 9 for 3, then free one slot and bring 8 back: 9 is left out, though it's the only one that the player has been missing. And a bullet that takes over id 8 with no frame between gets no head start, so it's the one dropped on joining ids 0 to 7.
6. **Four writes for every load costs some flicker.** Show ids 0 to 7, and 8 to 11 at y = 68, right below 0 to 3. The frame leaves out [9, 10, 11], though writing just y again would draw all twelve.
7. **An essential object can be left out of every frame with nothing else there.** With 31 cycles in the vertical blank, one at y = 0 is never drawn. It's reported as left out, and the timing isn't refused.

## 2027-01-07, of commit f28e71b
**No bug found.** This review looked where the one above didn't.

### What was tried
- The package as it was before groups (f0af76c) and before newcomers (fa3d04e), beside today's. Over 12,000 frames each, of games that don't use the later feature, the writes, the pictures' checksums and the ids left out were the same. Without newcomers, the benchmark's frames take no longer than at fa3d04e, and with them about 0.1 µs more.
- A scene like the ticket's: 60 wandering blocks, left out of 5% of frames, and 400 one-frame sparks. Before newcomers 75 were missed, and now none is. In a crowd that's left out of 27% of frames, 13 are missed, down from 168.
- Copying a multiplexer and going back to the copy 2,000 times, as a game with rollback would. Also keeping a frame past the next `draw`, overwriting the lent frame, and 65 games in tasks at once. None changed an answer.
- Streams of 31 newcomers a frame, staggered crowds, objects that the game blinks, and 45,000 frames of up to 64 crowded objects, some regrouped every frame. The longest wait was 7 without groups and 30 with them, within README.md's limits.
- `Shape.parse` on each ASCII character, byte order marks, lone CRs, blank and indented lines, and 10 MB of art. Each was read rightly or refused for a true reason.
- The demo's `--gif` with a link, a loop of links, a pipe, a full device, a missing folder, a name that isn't UTF-8, two runs at once and a kill. Each left a whole file or gave an error. Go's decoder reads all 300 frames, and the six that were looked at are right.
- `stet release` of the package, and `stet prove deps` in a program that has added it. Both pass.

### For the owner to decide
These go on from the list above, with the same timing and blocks. They too follow README.md and NOTES.md.

8. **An essential player only four parts wide can hide bullets for good.** Make it a wall 4 wide and 2 tall. One ordinary block beside it, at any y from 50 to 66, is left out of all 600 frames, with nothing else there. So is a bullet 2 tall at y = 64 to 66. No line has more than five objects, but where the player's two rows meet it needs all eight slots. NOTES.md warns only of eight essential objects in a row.
9. **Blank rows in a shape can hide an object that's well clear of its pixels.** Show eight essential bullets of 2 by 2 at y = 50, and a block at y = 75. Nothing flickers. Pad the bullets' art to 32 rows with transparent ones, as a sprite sheet's cell would, and the block is left out of all 600 frames, or 67 if the bullets are ordinary. Should `Shape.parse` drop blank rows at the bottom, or README.md say to?
10. **A player that's essential through one part loses that by growing too big.** Make a wall 4 by 2 one group, with only id 0 marked, beside sixteen blocks at y = 58. It never flickers. At 5 by 2, each of its other nine parts is left out of 432 of 600 frames. `too_big()` does list it.
11. **A short-lived object can go its whole life unseen,** which extends 2. With an unused id, one that lasts 2 frames is never drawn in a row of 24, nor one of 3 in a row of 32, nor one of 4 in a row of 40.
12. **Flicker can lock step with an animation.** In a row of sixteen, ids 0 to 7 are drawn in just the even frames, and 8 to 15 in just the odd ones. So an object that swaps between two shapes in every frame only ever shows one of them.
