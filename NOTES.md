# Notes

## Open questions about the spec
None.

## Rules that must always hold
README.md says what *on the screen*, *competitor*, *too big*, *wait* and *newcomer* mean.

1. An object on the screen is drawn whole, or it's left out of that frame and reported. Any other takes no slot, and never holds its group back.
2. A slot is never rewritten while it's in use.
3. No line is given more writes than its spare cycles pay for.
4. Unless a frame lists a group as too big, the group is never drawn with a part missing, and an ordinary one is never left out just for the essential objects. The parts of a group that's listed compete exactly as if they had no group, each essential only if it's marked so.
5. An ordinary competitor never costs an essential one its place. A group is essential if any part is, even one that's off the screen.
6. Of two essential competitors, or two ordinary ones, the one with the longer wait is offered a place first, even against a newcomer. A group has the longest wait of its parts on the screen, and takes the turn of the first of them. If the waits are equal, a newcomer or a group with one goes before one with none, and stays ahead in later ties.
7. Nothing flickers needlessly. A competitor is left out only if it can't be loaded, at four writes an object, along with the drawn objects that outrank it.
8. A crowd of matching competitors that stays on the screen shares its flicker evenly.
9. If nothing is essential and the vertical blank can load eight slots, no object is left out more than 63 frames running, or seven in frames without groups.
10. A refused frame changes nothing, and doesn't count as the last frame.
11. Drawing and reading a frame never allocate.

## Other rules
- Skipping the writes that a slot doesn't need would save some flicker, but the owner values the exact test of who fits above that.
- An id is the object, so one that's reused keeps its wait. Frames that it spends away or off the screen add nothing to that wait. An id that goes straight from one bullet to the next, with no frame between, isn't a newcomer.
- Of two that have waited equally and have the same history, the lower id wins.
- If the essential competitors don't all fit, they take turns among themselves, and the frame isn't refused. An ordinary group beside them can then be whole in one frame and too big in the next.
- A small competitor may be drawn more often than a large one, since it fits in the room that's left over.
- An object that's drawn holds its slot for all of its shape's rows, even where its pixels are behind other objects or off the side of the screen.
- Objects are loaded from the top down, each as early as it can be, into the slot that came free first. So an object's slot can change from frame to frame.
- If there are too few cycles above an object for even its own four writes, it's left out of every frame, even if it's essential.
- A group of one part is listed as too big like any other, when there are too few cycles above it or, if it's ordinary, when the essential objects leave it no room. Its part is still left out.
