# steering
This Stet package lets someone write without clicking, by steering a pointer or a single axis into
nested boxes of letters. It's for people who can move a pointer but can't click reliably.

Each box stands for a letter, is sized by how likely that letter is, and holds the letters that
could follow it. The outermost box, the **root**, holds the first letters. The person who steers,
the **writer**, can **go in**, which makes the boxes grow, **back out**, which shrinks them, or
**slide** them up and down. A letter is **written** while its box is under the crosshair in the
middle of the view, and is at least as tall as the view. Backing out of the box removes the letter.

Your program supplies the input, the time, and a **model** that weighs the next letter. The package
returns the boxes to draw and the text so far. It reads no clock or device, and draws nothing.

## Writing and backing out
Add the package to your project with `stet add PATH/TO/THIS/FOLDER local/steering`. Make a `Writer`
from your alphabet, and call its `step` each time that you draw. This program writes "banana" and
then takes it back:

```stet
import local/steering { Input, Writer }

const letters: List<Text> = ["a", "b", "n"]

// How likely "a", "b" and "n" are to come next.
fn weights_after(text: Str) -> List<F64> {
  if text.is_empty() { return [1.0, 8.0, 1.0] }
  if text.ends_with("a") { [1.0, 1.0, 8.0] } else { [8.0, 1.0, 1.0] }
}

fn main() {
  var writer = Writer(letters), shown = ""
  for tick in 0..120 {
    input: Input = if tick < 60 { :pointer(1.0, 0.55) } else { :pointer(0.0, 0.5) }
    frame = writer.step(input, 20ms * tick, weights_after)

    // A real program would draw frame.boxes here.
    if frame.text != shown { Console.print("[{frame.text}]") }
    shown = frame.text
  }
}
```

It prints the text each time that it changes:

```text
[b]
[ba]
[ban]
[bana]
[banan]
[banana]
[banan]
[bana]
[ban]
[ba]
[b]
[]
```

To run it from this folder, use `stet run examples/basic.stet`. To steer by hand, use
`stet run --watch`, and open the address that it prints. That page is site/src/app.stet, and
site/src/picture.stet shows how to draw and label the boxes.

## Finishing a message
Name some of the letters as **endings**, and the writer can **finish** a message by steering on into
one. What each ending means is up to you. This program is also examples/messages.stet:

```stet
import local/steering { Writer }

const letters: List<Text> = ["a", "b", "[speak]", "[discard]"]

// The text never has an ending in it, since each message is weighed from its own start.
fn weights_after(text: Str) -> List<F64> {
  if text.size < 2 { [10.0, 10.0, 1.0, 1.0] } else { [10.0, 10.0, 5.0, 1.0] }
}

fn main() {
  var writer = Writer.with_endings(letters, ["[speak]", "[discard]"])
  for tick in 0..400 {
    frame = writer.step(:pointer(1.0, 0.36), 20ms * tick, weights_after)
    for message in frame.finished {
      if message.ending == "[speak]" { Console.print("Speaking: {message.text}") }
    }
  }
}
```

It prints a line for each message that's finished by "[speak]":

```text
Speaking: ab
Speaking: ab
```

A step finishes a message when all three of these are true:
1. The input **heads in**. A pointer does when it's at least as far right of the crosshair as it's
   above or below it, and an axis does from 0.3 to 0.7, both included. Any other input finishes
   nothing, even if it makes the boxes grow as it slides.
2. The step makes the boxes grow, however little.
3. The ending's box then **fills the view**, which means that it covers the view from top to bottom
   and is at least twice as tall.

`frame.finished` has each message that the step finished, oldest first, as its `text` and its
`ending`. The text may be empty. No other frame has that message, so look at every frame. Don't
watch `frame.text` for endings, since an unfinished ending is part of it, and can be backed out of.

In the frame that finishes a message, the last ending's box becomes the root, and no box moves. The
text and the boxes' depths then count from that box, and the writer can't back out of it. The
package keeps nothing of finished messages.

## What you supply, and what you get
### The alphabet
`Writer(letters, options)` needs at least two letters, and fails if one is empty or two are the
same. A letter can be any text, such as "é" or "the ", and is written and removed whole. The boxes
appear in the alphabet's order. `Writer.with_endings(letters, endings, options)` also fails if an
ending isn't one of the letters, or if they all are. You can leave out `options` from either call.

### The input and the time
`writer.step(input, now, weights_after)` steers by `input` for the time since the last step. `now`
is a Duration since any starting point. The first step moves nothing. Nor does a step whose time is
earlier than the last, and later steps count from that earlier time.

Positions are fractions of the view, from its top left, so the crosshair is at (0.5, 0.5). A
position outside the view or the axis counts as its nearest edge.

| Input | What it does |
|-|-|
| `:pointer(x, y)` | To the right of the crosshair it goes in, toward the box that's pointed at, and to the left it backs out. It's faster the further away it is, and on the crosshair it rests. |
| `:axis(position)` | From 0.3 to 0.7 it heads in, aiming from the view's top to its bottom. Further out, after a short wait, it slides up or down, going in less and less as far as 0.225 and 0.775. Then it backs out, most quickly at 0.1 to 0.15 and 0.85 to 0.9. The last 0.05 at each end is a **stop**, where it rests. |
| `:absent` | Nothing moves. Pass this when the pointer has left or isn't tracked. |

### The model
`weights_after(text)` returns a weight of zero or more for each letter, in the alphabet's order and
on any scale. If they're all zero, the letters share their parent equally. An ending is weighed like
any letter. Its box holds the next message's first letters, so `text` is only what comes after the
last ending, whether or not that's been finished.

The model is asked during a step, when a box **opens** to show the letters inside it, and has to
answer then. The answer is kept while that box is open in the view or is part of the text, so your
model may learn as it goes.

### The frame
A step returns a **frame**. `frame.text` is what's been written since the last finished message.
`frame.boxes` are the boxes in view, in the order to draw them. Each runs from `top` to `bottom`,
and from `left` to the view's right side. It also has its `letter`, and says whether it `is_written`
and whether it `is_ending`.

### When a step fails
A step fails if a position isn't finite, if a weight is negative or isn't finite, or if there isn't
one weight for each letter. If the model fails, the step fails with the same failure. A step that
fails changes nothing, so you can try again.

**Backing out asks for weights too,** since it brings other boxes into view and opens them. So a
model that's down stops the writer from backing out, as well as from going in. To let them carry on,
fall back on weights of zero:

```stet
frame = writer.step(input, now, text => {
  weights_after(text) catch _ { List.filled(letters.size, 0.0) }
})
```

### Options
Pass `Options` when you make a `Writer`, or change `writer.options` between steps.

| Option | Default | Range | Meaning |
|-|-|-|-|
| `speed` | 2 | 0 to 20 | How many times a second the boxes double, at full speed |
| `rest_radius` | 0.04 | 0 to 0.25 | How near the crosshair a pointer rests |
| `open_height` | 0.1 | 0.001 to 1 | How tall a box is when it opens |
| `longest_step` | 100ms | above 0, up to 500ms | The most time that one step counts, however late it is |
| `turn_wait` | 400ms | 0 to 2s | How long an axis waits before it slides or backs out |
| `even_share` | 0.05 | 0 to 1 | How much of a box's room is shared evenly among its letters |

A value outside its range panics, so check one from a user first, as with `Speed.of(number)`.

## Fine points, limits and warnings
### Finishing can't be undone
Heading in finishes an ending that fills the view, however the writer got there. So someone who has
slid into one by mistake has to back out or slide away before heading in again. A pointer that's
exactly as far right of the crosshair as it's above or below it heads in, and one within rounding of
that tie may go either way.

**A model that's sure of an ending repeats messages,** as one that learns may come to do. If it's
sure of "h", "i" and then an ending, 2 s at `:pointer(1.0, 0.5)` finish "hi" 20 times, or over
1,000 times at an `even_share` of 0. So keep an ending's weight modest, however likely it is. An
ending with a quarter of its parent takes about a second a message at the default speed, even if the
letters before it are sure. Each halving of its part adds half a second.

### Backing out can write other letters
No empty space shows beyond the root. Backing out near its edge therefore slides the view, and may
briefly write other letters. With the first example's letters, weights and steps, 170 steps at
`:pointer(1.0, 0.02)` write "ab". Backing out at `:pointer(0.0, 0.5)` then shows "ab", "a", "ana",
"an", "a", "", "ba", "b" and "", in that order.

### The turn wait
An axis can't jump, so on its way to a stop and back it crosses one of two **turning stretches**.
One is above 0.05 and below 0.3, and the other is above 0.7 and below 0.95. When the axis comes into
one, from either side, nothing moves until its **stay** there has lasted for `turn_wait`. Then it
steers anywhere in that stretch.
- Each step in the stretch adds the time that it counts to the stay, and moves the boxes for only
  the part that takes the stay past the wait. Time spent waiting is never made up.
- The stay starts again from zero in the other stretch, and after a step that heads in, is at a stop
  or uses a pointer. Those three take effect at once.
- It also starts again after a **long absence**, which is when a step with a position follows one or
  more `:absent` steps, and comes more than 1.5 s after the last step with a position. That gap goes
  by `now`, and `longest_step` doesn't shorten it.
- A shorter absence gets no new wait, so an axis that was steering steers again at once. Nor does a
  late step with no absent one before it. An absent step adds nothing to the stay.
- A step that fails counts as neither absent nor having a position, and leaves the stay as it was.

The wait only protects a quick crossing. A slower one still slides and backs out, and an axis that
passes between 0.3 and 0.7 still heads in, so it may change the text.

### The even share
A letter's part of its parent is `(1 - even_share) * weight / total + even_share / letter_count`.
- **Raise it** when rare letters are hard to find, as in spelling names, or when your model is often
  wrong. At 1 all letters are alike, though the weights are still asked for and checked.
- **Lower it** when your model is good, so that likely letters take less steering. Unlikely ones
  then take more, and near 0 they're too thin to see until you've steered far in.
- **A change applies to boxes that open afterward.** A box keeps its even share for as long as it
  keeps its weights, so nothing moves. To set it for the first letters, do so before the first step.
- **Below 0.001 there are two limits,** so that every letter can still be written. None gets less
  than a millionth of an equal part, and none gets more than an even share of 0.001 gives a letter
  with all the weight. A box whose weights would pass either limit uses a larger even share.

### How long a step takes
A step's time follows the number of boxes in view. With 27 even letters it's about 30 µs, even
100,000 letters into a passage, and each letter written keeps about 350 bytes. bench/main.stet
measures the times. These put more boxes in view:
- **A model that's sure of the next letter** nests open boxes, each with a box for every letter.
  The table below says how many. At the default `even_share` that's about 0.3 ms a step with 27
  letters, but 25 ms if `open_height` is 0.001, and 0.1 s with 5,000 letters. At 0.001 or less it's
  about 15 ms with 27 letters, and 5 s and 4 GB with 5,000. Each open box can hold a nest of its
  own, so if `open_height` is small too, even 27 letters can make millions of boxes and take
  seconds.
- **Going in exactly along the line between two boxes** writes a run of the alphabet's first or last
  letter, and keeps all of its boxes in view while it lasts. That's 0.2 ms a step after 100 in a
  row, and 6 ms after 1,000, growing with the square of the run.

| `even_share` | Letters | Nested at first | Going in, once a box fills the view | More for each doubling |
|-|-|-|-|-|
| 0.05 | 27 | 47 | 62 | 14 |
| 0.05 | 2 | 91 | 120 | 27 |
| 0.001 or less | 27 | 2,390 | 3,111 | 720 |
| 0.001 or less | 2 | 4,605 | 5,991 | 1,386 |

**These aren't upper limits.** They're for the default `open_height`, and a nest whose outermost box
is at most about twice as tall as the view. Halving `open_height` adds the last column. So does each
further doubling of a box whose edge stays in view, and along the line between two boxes that goes
on without limit.

## What's proved
`stet prove` checks these rules for any alphabet, options and length of text. They hold whenever a
call returns. That it does return, and doesn't hang or panic, is only tested. The proofs of `step`
take its weights from a table or a list of answers, which may hold any numbers, change each time or
fail (proved.stet). frame_rules.stet and timing.stet have the rules' exact words.

These are true of every frame:
- The boxes inside a box fill the part of it that's in view, exactly and in the alphabet's order.
  Only the view's top or bottom can hide a letter.
- A box is marked as written just when it's drawn under the crosshair and is at least as tall as
  the view, and then it's open.
- The text is the letters of the boxes that the writer is in, whole and in order. That includes the
  boxes around the frame's first box, back to the root.
- A box is marked as an ending just when its letter was named as one.

Each step makes a **move**, which grows, shrinks or slides the boxes. The move's direction and size
are only tested, and so is the rule that resting or waiting makes none. These hold from one step to
the next, whatever the move is:
- A letter stays in the text while its box and those around it are written, unless it goes into a
  finished message. Once its box isn't, it's removed, with the letters after it.
- The box of a letter that stays keeps the same part of its parent, whatever the weights and the
  even share have become, and is exactly where the move puts it. At the root's edges the view is
  held back, by no more than it has to be.
- However long the text is, positions are kept to 2^-48 of the view.
- A step that fails leaves the `Writer` exactly as it was, and that includes its turn wait.
- The check on weights passes just those with one for each letter, finite and not negative. That a
  step fails with the check's refusal is only tested.
- A step with a finite position, whose model always gives the same good weights, is never refused.

These are true of the time that a step steers for:
- It's never more than `longest_step`, or than the time since the last step that succeeded, even if
  that one moved nothing.
- It's zero while an axis that came from heading in, a stop, a pointer or a long absence has stayed
  in the turning stretches for no longer than `turn_wait`.
- The wait takes none of it from a pointer, from heading in, or from any axis if `turn_wait` is 0.

These are true of finishing:
- The letters that a step leaves written are split into its finished messages and then its text,
  with none lost, repeated or reordered. Each message is just the letters between its ending and the
  one before. Later steps can't change a message or bring one back.
- Nothing is finished unless the input heads in. This and the next leave out a pointer that's within
  10^-15 of a tie. That a tie heads in is only tested.
- A step that heads in, and whose move counts as growth, finishes every ending whose box then fills
  the view, and no other. A move that doesn't count as growth finishes nothing. That it counts just
  when the boxes grow is only tested.
- Nothing is finished by a step that steers for no time, or by a pointer that's on the crosshair.
  That one elsewhere within `rest_radius` finishes nothing is only tested.
- The frame that finishes a message has the boxes that it would have had anyway, in the same places.

The rules on each letter's room are proved of the function that divides a box, for any weights and
even share that it's given, with the even share rounded to a billionth and before the edges are
rounded. That a step gives it your model's weights and your `even_share`, and that a frame shows its
unwritten boxes at those sizes, is only tested.
- Every letter gets at least its part of the even share, and at least a millionth of an equal part.
  Rounding the edges leaves it short of those by less than 2^-48 of the view.
- No letter gets more than 1999/2000 of its parent.
- A likelier letter never gets less room than a less likely one. That it gets more, as the formula
  above says, is only tested.

## What's only tested
`stet test` checks the rest on chosen and generated cases. The tests show:
- That boxes move as far as the pointer or axis, the time and the options say, and no further, even
  against the root's edges. That each option is followed across its range, and that a pause or a
  stall causes no jump.
- That the boxes which aren't written stay put when the weights or the even share change.
- That boxes are sized by their weights and the even share of the step that opened their parent,
  reach as far left as their height says, and open at `open_height`.
- That the model is asked once for each box that opens, and is given that box's text after its
  last ending. That finishing asks for nothing again, and moves no unwritten box in the next frame.
- That steering shows the same frames after 100,000 letters as at the start, and that backing out of
  them all retraces the way in.
- That a step does no work for the letters that are out of view, apart from copying the text,
  and that finished messages take no work or memory.
- That a simulated writer can write and correct any short word by pointer or by axis, even with
  weights of zero and any turn wait, and can back out to an empty text. The words are in an alphabet
  of four letters. That it can finish several short messages in a row, by either.
- That letters with no weight can be written and backed out of at an even share of 0, by either.
- That the default options give the same frames as a recording, to the last bit.
- That a model that's down stops backing out, and that weights of zero let it go on.
- That an axis which stays in a stretch steers as soon as the wait is over, that the other stretch
  starts a new wait, that a short absence or a late step doesn't, and that a crossing within the
  wait leaves the frame exactly as it was.
- That a sure model nests as many boxes, and repeats a message as quickly, as this page says.
- That bad alphabets, endings, options and positions are refused, and that a step ends and doesn't
  panic.

tests/watcher.tests checks the first four on every frame of generated journeys, with alphabets of 2
to 27 letters, letters of several bytes, changing options and uneven timing, with and without
endings. If a step ends against the root's edge and its two frames share no edge to measure by, it's
held only to a speed limit. That takes a long step, or an `open_height` above 0.25.

The demo page is tested in a simulated browser that has no pointer, and hasn't been tried in a real
one. So what Done and Clear do with a message is tested apart from the page. Those tests can't open
a box after moving the even share's slider, so they only show that the open ones keep their labels.
