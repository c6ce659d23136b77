# Reviews

## 2027-01-09, at b953722
**No bug was found in the program.** README.md has one figure that's too low (point 2).

### What was tried
- A separate project added the package with `stet add`, and compared 250,000 frames of random
  journeys with a model in 200-digit decimals. It compared the edges, the text, 6,900 finished
  messages and every request for weights. The journeys had both inputs, changing options, endings,
  failing steps, clocks set back, letters that begin one another, and weights from -0 and 5e-324 to
  1.7e308. Each ended once it had zoomed in 16,000 times over. They agreed but for rounding.
- Long runs, for time and panics: 400,000 letters written and erased by an axis, each corner held
  and backed out of, 900,000 letters at an even share of 0, and an alphabet of 50,000 words.
- Both of README.md's examples, which print what it says.
- The demo in the simulated browser, with buttons standing in for the pointer: writing, backing out,
  finishing, a hidden tab, and the even share at 0 and 1. There was no Chromium, so nobody has yet
  seen the page or tried a real pointer on it.

### For the owner to decide
1. **Should an axis still go in at the inner end of a turning stretch?** README.md's table says that
   outside 0.3 to 0.7 it slides, and that sliding finishes nothing. But between 0.225 and 0.775 it
   also goes in, so it can finish a message, which can't be undone. With the ending "." and then "a"
   and "b", equal weights and steps of 100 ms, `:axis(0.25)` finishes a message at step 43, and
   `:axis(0.29)` at step 19. Only "What's proved" gives those limits.
2. **Should a frame's size have a limit?** A model that's sure of the next letter can stall its
   caller or exhaust its memory, with options that are all in range.
   - README.md says that it nests "up to 2,300" boxes at an even share of 0. While going in, it
     nested 3,100 with 27 letters, and 6,000 with two.
   - With 5,000 letters, the first step made 11.5 million boxes, in 7 s and 3 GB.
   - With 27 letters, an `open_height` of 0.001, and a model that's even for two letters and then
     sure, a step made 6.5 million boxes in 3.5 s. At the default even share it took 57 ms.
3. **Should an axis that's left at 0.5 be able to slow the steps down without end?** It can stay on
   the line between two boxes, the case that README.md warns of, with nobody steering. With two
   equal letters, `speed` 10 and steps of 100 ms, a step took 16 ms after seven minutes, and was
   still slowing. At the default speed with steps of 16 ms, it stayed under 0.4 ms.
4. **Should the demo's slider reach the first letter?** The root opens as the page loads, and keeps
   its even share. So with the slider at 1, "z" is still too thin to draw as the first letter of the
   first message. That follows the ticket, but it's the ticket's own example of spelling a name.
5. **NOTES.md's open question still stands.** At an even share of 0, weights of 9,999 and 1 end the
   first letter at 0.9995, where the ticket's formula gives 0.9999. That's too little to see.

## 2027-01-09, at 3b60fbe
**No bug was found.** This review looked where the one above didn't, whose five points still stand.

### What was tried
- A simulated writer that sees only the frames said nine messages with the demo's English, some with
  letters of no weight. It used each input, six even shares from 0 to 1, and 10 and 60 frames a
  second. Every message arrived once and right, and no label ran off the picture's right side.
- 3,000 journeys were each repeated with 50 times as many steps, with the alphabet upside down, and
  with the weights times 1e300. Edges agreed to 1e-10, and the first letters followed the formula to
  4e-10. Only a box that lands exactly on a threshold was opened or written at one rate and not the
  other.
- From an outside project: the ticket's cases 4 to 7, the earliest and latest times, a model
  that steps another Writer or fails with `StepError` itself, and copies of a Writer in eight tasks.
- `stet release` passes, for the package and for that project. The benchmark's times are near
  README.md's. As JavaScript, which a page runs, no test failed, but one on a long passage ran out
  of time, and those of the page and of memory can't be run that way.
- `stet run --watch` serves the demo, and the simulated browser took every position of the even
  share's slider. There's still no Chromium, so the page hasn't been seen or tried with a pointer.

### For the owner to decide
Each follows README.md and NOTES.md, but could hurt a user. Steps are of 20 ms.
1. **Should a pointer that's all but sliding finish a message?** README.md says that sliding
   finishes nothing, but any x above 0.5 also goes in, and a hand can't hold exactly 0.5. With the
   demo's model and speed, just after writing "how are you?", `:pointer(0.501, 1.0)` sends "how are
   you" by Done in 2 s, where (0.5, 1.0) finishes nothing in 20 s. After "thank you", (0.55, 1.0)
   discards the message by Clear in 15 s. So sliding over to mend a letter can't always be undone.
2. **Should a long absence end the axis's stay?** A quick crossing can then lose a letter, which
   rule 7 is meant to prevent. With README.md's first example, 60 steps at `:axis(0.52)` and 40 at
   0.875 leave "bana". After a minute of `:absent`, a crossing of 240 ms by 0.94, 0.92 and so on to
   0.72 leaves "ban". After a minute at the stop, it moves nothing. The demo is `:absent` whenever
   the pointer is off the picture.
3. **Should a model that has learned one message be able to repeat it so quickly?** Take "h", "i"
   and the ending ".", with all the weight on the next letter of "hi.". Two seconds at
   `:pointer(1.0, 0.5)` deliver "hi" 20 times, and 1,039 times at an even share of 0. README.md
   invites a model that learns, and its only warning is to keep an ending's weight modest.
4. **Should backing out need the model?** It opens the neighbors of the boxes that it leaves, so a
   model that's down stops it. With README.md's first example, write "banana" and then fail every
   request. Backing out sticks at "banan", and every later step that backs out fails.
