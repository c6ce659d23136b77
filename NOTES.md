# Notes

## Open questions
None.

## Rules that must always hold
1. The boxes inside a box fill it exactly, with no gap or overlap, in the alphabet's order.
2. I can write any letter, however unlikely the caller thinks it is, even with an axis alone.
3. My text is the letters of the boxes that I'm in, since the last message that I finished. Backing
   out of a box removes its letter, and no other, and I can back out of all of my text, even with an
   axis alone.
4. The view never jumps. Boxes move only as I steer them, or as the root's edge holds them back,
   even if the weights change, the program stalls, a turn wait ends or a message is finished.
5. Steering is as precise at the end of a long passage as at its start, and letters that are out of
   view cost a step no more than copying their text. Finished messages cost no time or memory.
6. A step that fails leaves my text, my place and my wait as they were, and finishes nothing.
7. If I cross a turning stretch within the wait, that crossing moves no box and changes no letter.
8. Each message that I finish is delivered exactly once, in order, with just the letters that I
   wrote. Nothing that I do afterward changes it or brings it back.
9. Nothing is delivered unless I'm heading in, so never while I'm sliding, resting or backing out. I
   can still finish any message with a pointer or an axis alone.
10. If I leave the even share alone, every frame is just as it was before there was such an option,
    except where rule 9 keeps a message from being finished, or rule 13 starts a new wait.
11. Changing the even share moves no box that I can see.
12. Inside one box, a likelier letter never gets less room than a less likely one.
13. If I come back from a long absence and cross a turning stretch within the wait, no box moves and
    no letter changes.

## Other rules
- Writing starts with no text, and with the root box just as tall as the view. The view can't zoom
  out past that, or slide off the root's top or bottom, so no empty space shows beyond the root.
- A letter is written while its box is under the crosshair in the middle of the view, and is at
  least as tall as the view.
- A writer stops by resting the pointer on the crosshair, or by moving an axis to either end, which
  the turn wait gives it time to reach.
- Each step goes by the `turn_wait` that's set at that step, measured from the start of the stay. So
  a longer one can hold an axis that was already steering.
- An absence's length is just the difference between two of the caller's times, so a clock that's
  set back during it makes it shorter. The step that comes back adds its time to the new stay, as
  one that comes from a stop does.
- Weights are asked for during a step, and can't arrive later. A step that can't get them fails.
- An alphabet has at least two letters, none empty and no two the same. A letter can be any text,
  and is written and removed whole.
- If all the weights are zero, the letters share equally. A step fails if a weight is negative or
  isn't finite, or if there isn't one for each letter, even with an even share of 1.
- A box divides its room by the even share of the step in which it opens, and keeps that for as long
  as it keeps its weights. So the root keeps its own, and a change asks for no weights again.
- Rule 12 holds to within the rounding of an edge, which is 2^-48 of the view.
- A position outside the view or the axis counts as its nearest edge, and one that isn't finite
  fails the step.
- The first step moves nothing. Nor does one whose time is earlier than the last, and later steps
  count from that earlier time.
- Time in which nothing moved, as while the input is `:absent`, isn't made up for afterward.
- When two boxes meet exactly on the crosshair, the lower one is written.
- A frame has every box in view, however thin or deeply nested, with no limit on their number. It
  leaves out the boxes around one that fills the whole view, since that one hides them.
- Endings are letters of the alphabet, and at least one letter isn't an ending. Naming one twice is
  the same as once. The same characters inside another letter end nothing.
- A box's weights are asked for with the text after the last ending that leads to it, finished or
  not.
- A step that heads in and makes the boxes grow, however little, finishes a message for each ending
  whose box then fills the view, even if it already did. Until then an ending is a letter of the
  text like any other, however many letters or endings follow it.
- The last finished ending's box becomes the root in that same frame. It then has no letter, and so
  doesn't say that it's an ending. The view is held at its edges from the next step on.
