# Notes

## Open questions
SPEC.md is silent on these. Each has the answer that the package gives today.
- **When is a letter written?** While its box is under the crosshair in the middle of the view, and
  is at least as tall as the view.
- **May backing out of the first letter write others on the way?** It can. The view is held inside
  the root, which slides the crosshair toward the root's middle, across any likely letter there. With
  README.md's example weights, backing straight out of "ab" shows "a", "", "b", "bb", "b" and "".
  The alternative is to let empty space show above or below the root.
- **How does someone stop, without a click?** By resting the pointer on the crosshair, or by moving
  a single axis to either end. On its way there an axis slides and backs out, which can change the
  text: a sweep of 0.3 s, soon after a letter was written, did so about one time in three. The
  alternative is a stop that's nearer the middle, or one that comes after holding still.
- **May the weights arrive later, as from a server?** No. They're asked for during a step, and a
  step that can't get them fails and changes nothing.
- **May a frame leave out boxes to stay quick?** No. It has every box in view, however thin or deeply
  nested, so the cases that README.md times can be too slow to steer by. An axis that rests at
  exactly 0.5, with an even number of equal letters, can go in along a line for as long as it's
  left. The alternative is a limit on a frame's boxes, which would then not fill their parents.

## Rules that must always hold
1. The boxes inside a box fill it exactly, with no gap or overlap, in the alphabet's order.
2. I can write any letter, however unlikely the caller thinks it is.
3. My text is the letters of the boxes that I'm in. Backing out of a box removes its letter, and no
   other, and I can back out all the way.
4. The view never jumps. Boxes move only as I steer them, or as the root's edge holds them back,
   even if the weights change or the program stalls.
5. Steering is as precise at the end of a long passage as at its start, and letters that are out of
   view cost a step no more than copying their text.
6. A step that fails costs me neither my text nor my place.

## Other rules
- Writing starts with no text, and with the root box just as tall as the view. The view can't zoom
  out past that, or slide off the root's top or bottom.
- An alphabet has at least two letters, none empty and no two the same. A letter can be any text,
  and is written and removed whole.
- If all the weights are zero, the letters share equally. A step fails if a weight is negative or
  isn't finite, or if there isn't one for each letter.
- A position outside the view or the axis counts as its nearest edge, and one that isn't finite
  fails the step.
- The first step moves nothing. Nor does one whose time is earlier than the last, and later steps
  count from that earlier time.
- Time in which nothing moved, as while the input is `:absent`, isn't made up for afterward.
- When two boxes meet exactly on the crosshair, the lower one is written.
- A frame leaves out the boxes around one that fills the whole view, since it hides them.
