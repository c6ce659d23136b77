# steering
A Stet package for writing without clicks, by steering a pointer or a single axis into nested boxes
of letters. Each box is sized by how likely its letter is, and holds the letters that could follow.
You supply the input, the time and the letters' weights. It returns the boxes to draw and the text.

## Using it
Add it to your project with `stet add PATH/TO/THIS/FOLDER local/steering`. This program, which is
also examples/basic.stet, writes "banana" and then takes it back a letter at a time:

```stet
import local/steering { Input, Writer }

const letters: List<Text> = ["a", "b", "n"]

// How likely "a", "b" and "n" are to come next.
fn weights_after(text: Str) -> List<F64> {
  if text.is_empty() { return [1.0, 8.0, 1.0] }
  if text.ends_with("a") { [1.0, 1.0, 8.0] } else { [8.0, 1.0, 1.0] }
}

fn main() {
  var writer = Writer(letters), shown = ""
  for tick in 0..120 {
    input: Input = if tick < 60 { :pointer(1.0, 0.55) } else { :pointer(0.0, 0.5) }
    frame = writer.step(input, 20ms * tick, weights_after)

    // A real program would draw frame.boxes here.
    if frame.text != shown { Console.print("[{frame.text}]") }
    shown = frame.text
  }
}
```

To try it by hand, run `stet run --watch` here, and open the address that it prints. That page is
site/src/app.stet, and site/src/picture.stet shows how to draw and label the boxes.

Call `writer.step(input, now, weights_after)` once for each frame. Positions are fractions of the
view, from its top left, and the crosshair is at (0.5, 0.5).

| Input | What it does |
|-|-|
| `:pointer(x, y)` | Right of the crosshair goes in, toward the box that's pointed at. Left backs out. Further is faster, and on the crosshair it stops. |
| `:axis(position)` | From 0.3 to 0.7 goes in, aiming from the view's top to its bottom. Further out, after the turn wait, it slides up or down, going in less and less as far as 0.225 and 0.775. Then it backs out, most quickly at 0.1 to 0.15 and 0.85 to 0.9. The last 0.05 at each end stops. |
| `:absent` | Nothing moves. |

- **`now`** is a Duration since any starting point.
- **`weights_after(text)`** returns a weight of zero or more for each letter, on any scale. They
  decide all of a box's room but its `even_share`. It's called when a box opens, and the answer is
  kept while that box is open in the view or is part of the text, so your model may learn as it
  goes. It may also fail, and then the step fails with the same failure.
- **`frame.boxes`** are in drawing order. Each runs from `top` to `bottom`, and from `left` to the
  view's right side. A letter is in **`frame.text`** while its box is under the crosshair.

No empty space shows beyond the root, the box that holds the first letters. Backing out near its
edge therefore slides the view, and may briefly write other letters. With the weights above, backing
straight out of "ab" can show "a", "", "b", "bb", "b" and "".

An axis can't jump, so on its way to a stop and back it crosses one of two **turning stretches**:
above 0.05 and below 0.3, or above 0.7 and below 0.95. When it comes into one, from either side,
nothing moves until it has stayed there for `turn_wait`. Then it steers anywhere in that stretch.
- Each step in the stretch adds the time that it counts to the stay, and moves the boxes for only
  the part that takes the stay past the wait. Time spent waiting is never made up.
- The stay starts again from zero in the other stretch, and after a step that goes in, stops or uses
  a pointer. Those three take effect at once.
- It also starts again after a **long absence**: when a step with a position follows one or more
  `:absent` steps, and comes more than 1.5 s after the last step with a position. That gap goes by
  `now`, and `longest_step` doesn't shorten it.
- A shorter absence gets no new wait, so an axis that was steering steers again at once. Nor does a
  late step with no absent one before it. An absent step adds nothing to the stay.
- A step that fails counts as neither absent nor having a position, and leaves the stay as it was.

The wait only protects a quick crossing. A slower sweep still slides and backs out, and the part of
a sweep from 0.3 to 0.7 still goes in, so it may change the text.

Pass `Options` to `Writer`, or change `writer.options` between steps:

| Option | Default | Range | Meaning |
|-|-|-|-|
| `speed` | 2 | 0 to 20 | How many times a second the boxes double, at full speed |
| `rest_radius` | 0.04 | 0 to 0.25 | How near the crosshair a pointer stops |
| `open_height` | 0.1 | 0.001 to 1 | How tall a box is when its children appear |
| `longest_step` | 100ms | up to 500ms | The most time that one step counts, however late it is |
| `turn_wait` | 400ms | 0 to 2s | How long an axis stays in a turning stretch before it steers |
| `even_share` | 0.05 | 0 to 1 | How much of a box's room is shared evenly among its letters |

A value outside its range panics, so check one from a user first, as with `Speed.of(number)`.

A letter's part of its parent is `(1 - even_share) * weight / total + even_share / letter_count`.
- **Raise it** when rare letters are hard to find, as in spelling names, or when your model is often
  wrong. At 1 all letters are alike, though the weights are still asked for and checked.
- **Lower it** when your model is good, so that likely letters take less steering. Unlikely ones
  then take more, and near 0 they're too thin to see until you've steered far in.
- **A change applies to boxes that open afterward.** A box keeps its even share for as long as it
  keeps its weights, so nothing moves. To set it for the first letters, do so before the first step.
- **Below 0.001 there are two limits,** so that every letter can still be written. None gets less
  than a millionth of an equal part, and none gets more than an even share of 0.001 gives a letter
  with all the weight. A box whose weights would pass either limit uses a larger even share.

A step's time follows the number of boxes in view. With 27 even letters it's about 30 µs, even
100,000 letters into a passage, and each letter written keeps about 350 bytes. bench/main.stet
measures the times. These put more boxes in view:
- **A model that's sure of the next letter** nests open boxes, each with a child for every letter.
  The table below says how many. At the default `even_share` that's about 0.3 ms a step with 27
  letters, but 25 ms if `open_height` is 0.001, and 0.1 s with 5,000 letters. At 0.001 or less it's
  about 15 ms with 27 letters, and 5 s and 4 GB with 5,000. Each open box can hold a nest of its
  own, so if `open_height` is small too, even 27 letters can make millions of boxes and take
  seconds.
- **Going in exactly along the line between two boxes** writes a run of the alphabet's first or last
  letter, and keeps all of its boxes in view while it lasts. That's 0.2 ms a step after 100 in a
  row, and 6 ms after 1,000, growing with the square of the run.

| `even_share` | Letters | Nested at first | Going in, once a box fills the view | More for each doubling |
|-|-|-|-|-|
| 0.05 | 27 | 47 | 62 | 14 |
| 0.05 | 2 | 91 | 120 | 27 |
| 0.001 or less | 27 | 2,390 | 3,111 | 720 |
| 0.001 or less | 2 | 4,605 | 5,991 | 1,386 |

**These aren't upper limits.** They're for the default `open_height`, and a nest whose outermost box
is at most about twice as tall as the view. Halving `open_height` adds the last column. So does each
further doubling of a box whose edge stays in view, and along the line between two boxes that goes
on without limit.

## Finishing messages
Name some of the letters as **endings**, and a message can be finished by steering alone. What each
ending means is up to you. This program, which is also examples/messages.stet, speaks "ab" twice:

```stet
import local/steering { Writer }

const letters: List<Text> = ["a", "b", "[speak]", "[discard]"]

// The text never has an ending in it, since each message is weighed from its own start.
fn weights_after(text: Str) -> List<F64> {
  if text.size < 2 { [10.0, 10.0, 1.0, 1.0] } else { [10.0, 10.0, 5.0, 1.0] }
}

fn main() {
  var writer = Writer.with_endings(letters, ["[speak]", "[discard]"])
  for tick in 0..400 {
    frame = writer.step(:pointer(1.0, 0.36), 20ms * tick, weights_after)
    for message in frame.finished {
      if message.ending == "[speak]" { Console.print("Speaking: {message.text}") }
    }
  }
}
```

`Writer.with_endings(letters, endings, options)` fails if an ending isn't one of the letters, or if
they all are. An ending is placed and weighed like any letter, and its boxes have `is_ending`. Each
holds the next message's first letters, so `weights_after` is given only the text after the last
ending, whether or not that's been finished.

A message is finished by a step that **heads in**, makes the boxes grow, and leaves an ending's box
**filling the view**: covering it from top to bottom, and at least twice as tall.
- A pointer heads in when it's at least as far right of the crosshair as it's above or below it. A
  position outside the view counts as its nearest edge first. An exact tie heads in, and one within
  rounding may go either way.
- An axis heads in from 0.3 to 0.7, both included.

Any other input finishes nothing, even if it makes the boxes grow as it slides. Until it's finished
the ending is part of `frame.text`, and backing out removes it, so go by `frame.finished` and don't
watch the text.
- **`frame.finished`** has each message that the step finished, oldest first, as its `text` and its
  `ending`. The text may be empty. No other frame has that message, so look at every frame.
- In that frame the last ending's box becomes the root, and no box moves. The text and the depths
  count from it, and backing out stops there. The Writer keeps nothing of finished messages.

Heading in finishes an ending that fills the view, however the writer got there, and that can't be
undone. So someone who has slid into one by mistake has to back out or slide away before heading in
again.

**A model that's sure of an ending repeats messages,** as one that learns may come to do. If it's
sure of "h", "i" and then an ending, 2 s at `:pointer(1.0, 0.5)` deliver "hi" 20 times, or over
1,000 times at an `even_share` of 0. So keep an ending's weight modest, however likely it is. An
ending with a quarter of its parent takes about a second a message at the default speed, even if the
letters before it are sure. Each halving of its part adds half a second.

## What's proved
These hold with any alphabet, options and length of text, whenever a call returns. That it does
return, and doesn't hang or panic, is only tested. The proofs of `step` take its weights from a
table or a list of answers, which may hold any numbers, change each time or fail (proved.stet).
frame_rules.stet has their exact words.

Of every frame:
- The boxes inside a box fill the part of it that's in view, exactly and in the alphabet's order.
  Only the view's top or bottom can hide a letter.
- A box is marked as written just when it's drawn under the crosshair, and then it shows its
  children.
- The text is the letters of the boxes that the writer is in, whole and in order. That includes the
  boxes around the frame's first box, back to the root.
- A box is marked as an ending just when its letter was named as one.

From one step to the next. Each step makes a **move**, which zooms and slides the boxes. These say
what follows from it. The move itself is only tested: its direction, its size, and that resting or
waiting makes none.
- A letter stays in the text while its box and those around it are under the crosshair, unless it
  goes into a finished message. Once its box isn't, it's removed, with the letters after it.
- The box of a letter that stays keeps the same part of its parent, whatever the weights and the
  even share have become, and is exactly where the move puts it. At the root's edges the view is
  held back, by no more than it has to be.
- However long the text is, positions are kept to 2^-48 of the view.
- A step that fails leaves the Writer exactly as it was, and that includes its turn wait.
- The check on weights passes just those with one for each letter, finite and not negative. That a
  step fails with the check's refusal is only tested.
- A step with a finite position, whose model always gives the same good weights, is never refused.

Of the time that a step steers for:
- It's never more than `longest_step`, or than the time since the last step that succeeded, even if
  that one moved nothing.
- It's zero while an axis that came from going in, a stop, a pointer or a long absence has stayed in
  the turning stretches for no longer than `turn_wait`.
- The wait takes none of it from a pointer, from going in, or from any axis if `turn_wait` is 0.

Of finishing:
- The letters that a step leaves written are split into its finished messages and then its text,
  with none lost, repeated or reordered. Each message is just the letters between its ending and the
  one before. Later steps can't change a message or bring one back.
- Nothing is finished unless the input heads in. This and the next leave out a pointer that's within
  10^-15 of a tie. That a tie heads in is only tested.
- A step that heads in, and whose move counts as growth, finishes every ending whose box then fills
  the view, and no other. A move that doesn't count as growth finishes nothing. That it counts just
  when the boxes grow is only tested.
- Nothing is finished by a step that steers for no time, or by a pointer that's on the crosshair.
  That one elsewhere within `rest_radius` finishes nothing is only tested.
- The frame that finishes a message has the boxes that it would have had anyway, in the same places.

Of each letter's room. These are proved of the function that divides a box, for any weights and even
share that it's given, with the even share rounded to a billionth and before the edges are rounded.
That a step gives it your model's weights and your `even_share`, and that a frame shows its
unwritten boxes at those sizes, is only tested.
- Every letter gets at least its part of the even share, and at least a millionth of an equal part.
  No letter gets more than 1999/2000 of its parent.
- A likelier letter never gets less room than a less likely one. That it gets more, as the formula
  above says, is only tested.

## What's only tested
- That boxes move as far as the pointer or axis, the time and the options say, and no further, even
  against the root's edges. That each option is followed across its range, and that a pause or a
  stall causes no jump.
- That the boxes which aren't written stay put when the weights or the even share change.
- That boxes are sized by their weights and the even share of the step that opened their parent,
  reach as far left as their height says, and open at `open_height`.
- That the model is asked once for each box that opens, and is given that box's text after its
  last ending. That finishing asks for nothing again, and moves no unwritten box in the next frame.
- That steering shows the same frames after 100,000 letters as at the start, and that backing out of
  them all retraces the way in.
- That a step does no work for the letters that are out of view, apart from copying the text,
  and that finished messages take no work or memory.
- That a simulated writer can write and correct any short word by pointer or by axis, even with
  weights of zero and any turn wait, and can back out to an empty text. The words are in an alphabet
  of four letters. That it can finish several short messages in a row, by either.
- That letters with no weight can be written and backed out of at an even share of 0, by either.
- That the default even share gives the same frames, to the last bit, as before it was an option.
- That an axis which stays in a stretch steers as soon as the wait is over, that the other stretch
  starts a new wait, that a short absence or a late step doesn't, and that a crossing within the
  wait leaves the frame exactly as it was.
- How many boxes a sure model nests, and how quickly it repeats a message.
- That bad alphabets, endings and positions are refused, and that a step ends and doesn't panic.

tests/watcher.tests checks the first four on every frame of generated journeys, with alphabets of 2
to 27 letters, letters of several bytes, changing options and uneven timing, with and without
endings. If a step ends against the root's edge and its two frames share no edge to measure by, it's
held only to a speed limit. That takes a long step, or an `open_height` above 0.25.

The demo page is tested in a simulated browser that has no pointer, and hasn't been tried in a real
one. So what Done and Clear do with a message is tested apart from the page. Those tests can't open
a box after moving the even share's slider, so they only show that the open ones keep their labels.
