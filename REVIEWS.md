# Reviews

## 2027-01-09, at b953722
**No bug was found in the program.** README.md has one figure that's too low (point 2).

### What was tried
- A separate project added the package with `stet add`, and compared 250,000 frames of random
  journeys with a model in 200-digit decimals. It compared the edges, the text, 6,900 finished
  messages and every request for weights. The journeys had both inputs, changing options, endings,
  failing steps, clocks set back, letters that begin one another, and weights from -0 and 5e-324 to
  1.7e308. Each ended once it had zoomed in 16,000 times over. They agreed but for rounding.
- Long runs, for time and panics: 400,000 letters written and erased by an axis, each corner held
  and backed out of, 900,000 letters at an even share of 0, and an alphabet of 50,000 words.
- Both of README.md's examples, which print what it says.
- The demo in the simulated browser, with buttons standing in for the pointer: writing, backing out,
  finishing, a hidden tab, and the even share at 0 and 1. There was no Chromium, so nobody has yet
  seen the page or tried a real pointer on it.

### For the owner to decide
1. **Should an axis still go in at the inner end of a turning stretch?** README.md's table says that
   outside 0.3 to 0.7 it slides, and that sliding finishes nothing. But between 0.225 and 0.775 it
   also goes in, so it can finish a message, which can't be undone. With the ending "." and then "a"
   and "b", equal weights and steps of 100 ms, `:axis(0.25)` finishes a message at step 43, and
   `:axis(0.29)` at step 19. Only "What's proved" gives those limits.
2. **Should a frame's size have a limit?** A model that's sure of the next letter can stall its
   caller or exhaust its memory, with options that are all in range.
   - README.md says that it nests "up to 2,300" boxes at an even share of 0. While going in, it
     nested 3,100 with 27 letters, and 6,000 with two.
   - With 5,000 letters, the first step made 11.5 million boxes, in 7 s and 3 GB.
   - With 27 letters, an `open_height` of 0.001, and a model that's even for two letters and then
     sure, a step made 6.5 million boxes in 3.5 s. At the default even share it took 57 ms.
3. **Should an axis that's left at 0.5 be able to slow the steps down without end?** It can stay on
   the line between two boxes, the case that README.md warns of, with nobody steering. With two
   equal letters, `speed` 10 and steps of 100 ms, a step took 16 ms after seven minutes, and was
   still slowing. At the default speed with steps of 16 ms, it stayed under 0.4 ms.
4. **Should the demo's slider reach the first letter?** The root opens as the page loads, and keeps
   its even share. So with the slider at 1, "z" is still too thin to draw as the first letter of the
   first message. That follows the ticket, but it's the ticket's own example of spelling a name.
5. **NOTES.md's open question still stands.** At an even share of 0, weights of 9,999 and 1 end the
   first letter at 0.9995, where the ticket's formula gives 0.9999. That's too little to see.
