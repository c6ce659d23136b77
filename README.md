# steering
A Stet package for writing without clicks, by steering a pointer or a single axis into nested boxes
of letters. Each box is sized by how likely its letter is, and holds the letters that could follow.
You supply the input, the time and the letters' weights. It returns the boxes to draw and the text.

## Using it
Add it to your project with `stet add PATH/TO/THIS/FOLDER local/steering`. This program, which is
also examples/basic.stet, writes "banana" and then takes it back a letter at a time:

```stet
import local/steering { Input, Writer }

const letters: List<Text> = ["a", "b", "n"]

// How likely "a", "b" and "n" are to come next.
fn weights_after(text: Str) -> List<F64> {
  if text.is_empty() { return [1.0, 8.0, 1.0] }
  if text.ends_with("a") { [1.0, 1.0, 8.0] } else { [8.0, 1.0, 1.0] }
}

fn main() {
  var writer = Writer(letters), shown = ""
  for tick in 0..120 {
    input: Input = if tick < 60 { :pointer(1.0, 0.55) } else { :pointer(0.0, 0.5) }
    frame = writer.step(input, 20ms * tick, weights_after)

    // A real program would draw frame.boxes here.
    if frame.text != shown { Console.print("[{frame.text}]") }
    shown = frame.text
  }
}
```

To try it by hand, run `stet run --watch` here, and open the address that it prints. That page is
site/src/app.stet, and site/src/picture.stet shows how to draw and label the boxes.

Call `writer.step(input, now, weights_after)` once for each frame. Positions are fractions of the
view, from its top left, and the crosshair is at (0.5, 0.5).

| Input | What it does |
|-|-|
| `:pointer(x, y)` | Right of the crosshair goes in, toward the box that's pointed at. Left backs out. Further is faster, and on the crosshair it stops. |
| `:axis(position)` | From 0.3 to 0.7 goes in, aiming from the view's top to its bottom. Further out it slides up or down, then backs out, most quickly at 0.1 to 0.15 and 0.85 to 0.9. The last 0.05 at each end stops. |
| `:absent` | Nothing moves. |

- **`now`** is a Duration since any starting point.
- **`weights_after(text)`** returns a weight of zero or more for each letter, on any scale. They
  decide 95% of a box's room, and the rest is shared evenly. It's called when a box opens, and the
  answer is kept while that box is open in the view or is part of the text, so your model may learn
  as it goes. It may also fail, and then the step fails with the same failure.
- **`frame.boxes`** are in drawing order. Each runs from `top` to `bottom`, and from `left` to the
  view's right side. A letter is in **`frame.text`** while its box is under the crosshair.

Pass `Options` to `Writer`, or change `writer.options` between steps:

| Option | Default | Range | Meaning |
|-|-|-|-|
| `speed` | 2 | 0 to 20 | How many times a second the boxes double, at full speed |
| `rest_radius` | 0.04 | 0 to 0.25 | How near the crosshair a pointer stops |
| `open_height` | 0.1 | 0.001 to 1 | How tall a box is when its children appear |
| `longest_step` | 100ms | up to 500ms | The most time that one step counts, however late it is |

A value outside its range panics, so check one from a user first, as with `Speed.of(number)`.

With 27 letters, a step takes about 30 µs, even 100,000 letters into a passage, and each letter
written keeps about 350 bytes. A run of the alphabet's first or last letter can cost more while it
lasts, since it keeps every box of the run in view: 0.2 ms a step after 100 in a row, and 6 ms after
1,000, growing with the square of the run. bench/main.stet measures the times.

## What's proved
These are about the layout's whole-number coordinates, which have no size limit, for calls that return.
- A box's children fill it exactly, each beginning where the one before it ends.
- Every letter gets at least 1/20 of an even share of its parent, whatever the weights, less a
  rounding error of 2^-48 of the view.
- Working outward to the boxes around the current one, by any number of levels, leaves it exactly
  where it was. At the root's edges the view is held back, by no more than it has to be.
- The box that a layout starts from covers the view from top to bottom.
- A step that fails leaves the Writer exactly as it was. That's proved for weights looked up in a
  table, which may hold any numbers or lack the text (proved.stet).

## What's only tested
- That a frame lists the right boxes, in order and in proportion to their weights, and that its
  text is that of the boxes under the crosshair.
- That boxes move only as they're steered, even when the weights keep changing. This and the above
  are checked on every frame of generated journeys, and of passages of 1,500 letters.
- That a simulated writer can write and correct any short word by pointer or by axis, even with
  weights of zero, and can back out to an empty text.
- That bad alphabets, positions and weights are refused, and that nothing else panics.

The demo page is tested in a simulated browser that has no pointer, and hasn't been tried in a real one.
