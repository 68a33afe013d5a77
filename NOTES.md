# Notes

## Open questions about the spec
- **What is the console?** SPEC.md only gives it eight slots, a beam and spare cycles. The rest is made up here: a screen of 256 by 224, shapes that are 16 wide and up to 32 tall, and four registers to a slot. The caller gives the cycles.
- **Should a load skip the registers that its slot already holds?** Today every load writes all four, so some flicker could be avoided. With README.md's timing, two rows of eight identical blocks, 16 tall and four lines apart, lose six blocks in every frame. Yet the console could draw them all, by writing only y for the second row. Skipping would make a load's cost depend on its slot, so the test of who fits would no longer be exact.
- **What if the essential objects don't all fit?** They take turns among themselves, and those that lose are reported as left out. The frame isn't refused.
- **Who are "equal competitors"?** Two essential objects, or two ordinary ones. No wait, however long, lifts an ordinary object above an essential one, so eight essential objects in a row can hide it for good.
- **Is a frame an object spends off the screen one that it was "hidden"?** No. Only frames in which it was left out count. Its count is kept while it's away, or an object that the game blinks could lose every time. But the package can't tell a new object from one that has come back. So one that reuses an id inherits its wait, and can win once against an object that was really hidden longer. Should a game be able to say that an id is new?

## Rules that must always hold
1. An object is drawn whole, or it's left out of that frame and reported.
2. A slot is never rewritten while it's in use.
3. No line is given more writes than its spare cycles pay for.
4. An ordinary object never costs an essential one its place.
5. Among equal competitors, the one hidden longest wins, and a crowd shares its flicker evenly.
6. Nothing flickers needlessly. An object with no pixel on the screen takes no slot, and any other is left out only if it can't be loaded, at four writes each, along with the drawn objects that outrank it.
7. Drawing a frame never allocates.

## Other rules
- An object that's drawn holds its slot for all of its shape's rows, even those that are transparent or behind other objects.
- Of two that have waited equally and have the same history, the lower id wins.
- Objects are loaded from the top down, each as early as it can be, into the slot that came free first. So an object's slot can change from frame to frame.
- If there are too few cycles above an object for even its own four writes, it's left out of every frame, even if it's essential.
