# Notes

## Open questions about the spec
- **What is the console?** SPEC.md only gives it eight slots, a beam and spare cycles. The rest is made up here: a screen of 256 by 224, shapes that are 16 wide and up to 32 tall, and four registers to a slot. The caller gives the cycles.
- **What if the essential objects don't all fit?** They take turns among themselves, and those that lose are reported as left out. The frame isn't refused.
- **Who are "equal competitors"?** Two essential objects, or two ordinary ones. No wait, however long, lifts an ordinary object above an essential one, so eight essential objects in a row can hide it for good.
- **Is a frame an object spends off the screen one that it was "hidden"?** No. Only frames in which it was left out count. Its count is kept while it's away, or an object that the game blinks could lose every time.

## Rules that must always hold
1. An object is drawn whole, or it's left out of that frame and reported.
2. A slot is never rewritten while it's in use.
3. No line is given more writes than its spare cycles pay for.
4. An ordinary object never costs an essential one its place.
5. Among equal competitors, the one hidden longest wins, and a crowd shares its flicker evenly.
6. Nothing flickers needlessly: an object is left out only if it can't be loaded along with the drawn objects that outrank it.
7. Drawing a frame never allocates.

## Other rules
- An object that can be seen holds its slot for all of its shape's rows, even those that are transparent or behind other objects.
- Of two that have waited equally and have the same history, the lower id wins.
- A wait belongs to an id, so a new object that reuses one inherits it.
- Every load writes all four registers, even if the slot already holds some of the values.
- Objects are loaded from the top down, each as early as it can be, into the slot that came free first. So an object's slot can change from frame to frame.
- If there are too few cycles above an object for even its own four writes, it's left out of every frame, even if it's essential.
