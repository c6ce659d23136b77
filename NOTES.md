# Notes

## Open questions
None.

## Rules that must always hold
1. The boxes inside a box fill it exactly, with no gap or overlap, in the alphabet's order.
2. I can write any letter, however unlikely the caller thinks it is, even with an axis alone.
3. My text is the letters of the boxes that I'm in, since the last message that I finished. Backing
   out of a box removes its letter, and no other, and I can back out of all of my text, even with an
   axis alone.
4. The view never jumps. Boxes move only as I steer them, or as the root's edge holds them back,
   even if the weights or the even share change, the program stalls, a turn wait ends or a message
   is finished.
5. Steering is as precise at the end of a long passage as at its start, and letters that are out of
   view cost a step no more than copying their text. Finished messages cost no time or memory.
6. A step that fails leaves my text, my place and my wait as they were, and finishes nothing.
7. If I cross a turning stretch within the wait, that crossing moves no box and changes no letter,
   even when I'm coming back from a long absence.
8. Each message that I finish is delivered exactly once, in order, with just the letters that I
   wrote. Nothing that I do afterward changes it or brings it back.
9. Nothing is delivered unless I'm heading in, so never while I'm sliding, resting or backing out. I
   can still finish any message with a pointer or an axis alone.
10. Inside one box, a likelier letter never gets less room than a less likely one, to within the
    rounding of an edge, which is 2^-48 of the view.

## Other rules
- Writing starts with no text, and with the root box just as tall as the view.
- Each step goes by the `turn_wait` that's set at that step, measured from the start of the stay. So
  a longer one can hold an axis that was already steering.
- An absence's length is just the difference between two of the caller's times, so a clock that's
  set back during it makes it shorter. The step that comes back adds its time to the new stay, as
  one that comes from a stop does.
- Time in which nothing moved, as while the input is `:absent`, isn't made up for afterward.
- When two boxes meet exactly on the crosshair, the lower one is written.
- A frame has every box in view, however thin. It leaves out the boxes around one that fills the
  whole view, since that one hides them.
- Naming an ending twice is the same as once. Its characters inside another letter end nothing.
- Until it's finished, an ending is a letter of the text like any other, however many letters or
  endings follow it.
- A finished ending's box has no letter once it's the root, and so doesn't say that it's an ending.
  The view is held at its edges from the next step on.
