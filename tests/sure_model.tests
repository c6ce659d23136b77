// README.md's figures for a model that's sure of the next letter.
import steering { EvenShare, Frame, Options, Writer }
import ./helpers { even, sure_of }

// A step of half a second is then one doubling.
fn writer_of(count: Int, even_share: EvenShare) -> Writer {
  Writer(List.filled_by(count, index => "<{index}>"), Options { even_share, longest_step: 500ms })
}

// How many open boxes are nested in one another.
fn nesting(frame: Frame) -> Int {
  (frame.boxes.map(box => box.depth).max() else panic("a frame has a box")) - frame.boxes[0].depth
}

table Nest | even_share: EvenShare | letters: Int | at_first: Int | going_in: Int | growth: Int {
  usual    | 0.05                  | 27           | 47            | 62            | 14
  two      | 0.05                  | 2            | 91            | 120           | 27
  zero     | 0.0                   | 27           | 2390          | 3111          | 720
  zero_two | 0.0                   | 2            | 4605          | 5991          | 1386
}

test "a sure model nests more boxes while going in than at first" {
  nest = each(Nest.all)
  var writer = writer_of(nest.letters, nest.even_share)
  depths = List.filled_by(4, tick => {
    nesting(writer.step(:pointer(1.0, 0.0), 500ms * tick, _ => sure_of(0, nest.letters)))
  })

  expect depths[0] == nest.at_first
  expect depths[1..].all(depth => (depth - nest.going_in).abs() <= 1)
}

// The first letters are even, and the view stays on the top edge of the second.
test "while the nest's edge stays in view, each doubling nests more" {
  nest = each(Nest.all)
  var writer = writer_of(nest.letters, nest.even_share), line = 1.0 / F64(nest.letters)
  depths = List.filled_by(5, tick => {
    nesting(writer.step(:pointer(1.0, line), 500ms * tick, text => {
      if text.is_empty() { even(nest.letters) } else { sure_of(0, nest.letters) }
    }))
  })

  expect (depths[4] - depths[3] - nest.growth).abs() <= 1
}

test "a model that's sure of a message and its ending delivers it again and again" {
  (even_share, count) = each((0.05, 20), (0.0, 1039))
  options = Options { even_share: EvenShare(even_share), longest_step: 500ms }
  var writer = Writer.with_endings(["h", "i", "."], ["."], options), texts = List<Text>()
  for tick in 0..=4 {
    frame = writer.step(:pointer(1.0, 0.5), 500ms * tick, text => sure_of(text.size % 3, 3))
    texts.extend(frame.finished.map(message => message.text))
  }

  expect texts == List<Text>.filled(count, "hi")
}

// Two thirds of the way down is in the third quarter of every box on the way.
test "an ending with a quarter of its parent takes a second a message" {
  var writer = Writer.with_endings(["a", "b", ".", "c"], ["."]), times = List<Duration>()
  for tick in 0..=100 {
    frame = writer.step(:pointer(1.0, 2.0 / 3.0), 40ms * tick, _ => even(4))
    for _ in frame.finished { times.push(40ms * tick) }
  }

  expect times == [1.52s, 2.52s, 3.52s]
}
