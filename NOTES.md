# Notes

## Open questions about the spec
None.

## Rules that must always hold
A competitor is a group that isn't too big, or an object that isn't a part of one. A group with an essential part is too big if its parts on the screen couldn't be loaded even with nothing else there. Any other is too big if they can't be loaded along with the objects that the frame draws and that count as essential, by their own mark or through their group. A newcomer is an object that's on the screen, and wasn't in the last frame that was drawn.

1. An object is drawn whole, or it's left out of that frame and reported.
2. A group is never drawn with a part missing, unless that frame lists it as too big.
3. A slot is never rewritten while it's in use.
4. No line is given more writes than its spare cycles pay for.
5. An ordinary competitor never costs an essential one its place. A group is essential if any part is, even one that's off the screen.
6. Among equal competitors, the one hidden longest wins, even against a newcomer, and a crowd that stays on the screen shares its flicker evenly. A group takes the turn of the first of its parts on the screen.
7. Nothing flickers needlessly. An object with no pixel on the screen takes no slot, and never holds its group back. A competitor is left out only if it can't be loaded, at four writes an object, along with the drawn objects that outrank it.
8. The parts of a group that's too big compete exactly as if they had no group, each essential only if it's marked so.
9. If nothing is essential and the vertical blank can load eight slots, no object is left out more than 63 frames running, or seven in frames without groups.
10. Which object is in front, and which frames are refused, don't depend on groups.
11. Drawing and reading a frame never allocate.
12. Of two equal competitors that have waited equally, a newcomer or a group with one is offered a place before one with none. A group's wait is the longest of its parts' on the screen. A newcomer stays ahead in later ties.
13. The head start of rule 12 makes no difference to a game in which nothing comes onto the screen after its first frame.
14. A refused frame changes nothing, and doesn't count as the last frame.
15. An ordinary group is never left out just for the essential objects, unless that frame lists it as too big.
16. Dropping a shape's blank rows never moves or changes one of its pixels.

## Other rules
- Every load is four writes, even where its slot already holds some of the values. The owner values the exact test of who fits above the flicker that skipping would save.
- An id is the object, so one that's reused keeps its wait. Only frames in which it was left out count, and not those that it spent away or off the screen. An id that goes straight from one bullet to the next, with no frame between, isn't a newcomer.
- An object that the game blinks is a newcomer each time it comes back, so it may be left out less often than those that stay.
- A newcomer that's offered its place after a longer hidden object is still ahead of it in later ties.
- Equal competitors are two essential ones, or two ordinary ones.
- If the essential competitors don't all fit, they take turns among themselves, and those that lose are reported as left out. The frame isn't refused.
- Flicker is even between competitors whose parts match in y and height. A small one may be drawn more often than a large one, since it fits in the room that's left over.
- An object that's drawn holds its slot for all of its shape's rows, even where its pixels are behind other objects or off the side of the screen.
- Of two that have waited equally and have the same history, the lower id wins.
- Objects are loaded from the top down, each as early as it can be, into the slot that came free first. So an object's slot can change from frame to frame.
- If there are too few cycles above an object for even its own four writes, it's left out of every frame, even if it's essential. Any group that it names is then too big, even if that has no other part.
- An ordinary group of one part is listed as too big, like any other, when the essential objects leave it no room. Its part is still left out.
- If the essential competitors take turns, an ordinary group beside them can be whole in one frame and too big in the next.
