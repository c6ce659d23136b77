const abcd: List<Text> = ["a", "b", "c", "d"]

fn even(_text: Str) -> List<F64> { [1.0, 1.0, 1.0, 1.0] }

// Holds one input for a while, at 50 frames a second.
fn Writer.hold(edit self, input: Input, time: Duration) -> Frame {
  start = @last_time else 0s
  var frame = @step(input, start, even)
  for count in 1..=time / 20ms { frame = @step(input, start + 20ms * count, even) }
  frame
}

test "at first the root is as tall as the view, and nothing is written" {
  var writer = Writer(["a", "b"], Options { open_height: 0.6 })
  frame = writer.step(:pointer(1.0, 0.0), 9h, _ => [1.0, 1.0])
  expect frame.text == ""
  expect frame.boxes == [
    LetterBox {
      letter: "",
      letter_index: none,
      depth: 0,
      top: 0.0,
      bottom: 1.0,
      left: 0.5,
      is_written: true,
    },
    LetterBox {
      letter: "a",
      letter_index: 0,
      depth: 1,
      top: 0.0,
      bottom: 0.5,
      left: 0.75,
      is_written: false,
    },
    LetterBox {
      letter: "b",
      letter_index: 1,
      depth: 1,
      top: 0.5,
      bottom: 1.0,
      left: 0.75,
      is_written: false,
    },
  ]
}

test "even a letter that's certain isn't written until it's steered into" {
  var writer = Writer(["a", "b"])
  expect writer.step(:absent, 0s, _ => [1.0, 0.0]).text == ""
}

// A third of the way down is 0.1111… in base 4, and each letter takes two doublings.
test "pointing at one place writes its letters, and backing out removes them one by one" {
  var writer = Writer(abcd)
  expect writer.hold(:pointer(1.0, 1.0 / 3.0), 3.1s).text == "bbb"
  for remaining in ["bb", "b", "", ""] {
    expect writer.hold(:pointer(0.0, 0.5), 1s).text == remaining
  }
}

test "an axis writes, stops and backs out" {
  var writer = Writer(abcd)
  written = writer.hold(:axis(0.5 + 0.2 / 3.0), 2.1s)
  expect written.text == "cc"
  expect writer.hold(:axis(each(0.0, 1.0)), 1s) == written
  expect writer.hold(:axis(0.125), 1s).text == "c"
}

test "nothing moves while the pointer rests or is away" {
  var writer = Writer(abcd)
  before = writer.hold(:pointer(0.9, 0.3), 3s)
  expect writer.hold(each(Input.absent, Input.pointer(0.52, 0.48)), 5s) == before
}

test "the first step after a pause moves by one frame, however long the pause was" {
  var paused = Writer(abcd)
  _ = paused.hold(:pointer(0.9, 0.3), 1s)
  var steady = copy paused
  pause = each(20ms, 60ms, 5s)
  _ = paused.hold(each(Input.absent, Input.pointer(0.5, 0.5), Input.axis(1.0)), pause)

  input = Input.pointer(1.0, 0.3)
  expect paused.step(input, 1.02s + pause, even) == steady.step(input, 1.02s, even)
}

test "time that passes while the speed is zero isn't made up for later" {
  var paused = Writer(abcd)
  _ = paused.step(:absent, 0s, even)
  var steady = copy paused
  paused.options.speed = 0.0
  _ = paused.hold(:pointer(1.0, 0.3), 1s)
  paused.options.speed = 2.0
  expect paused.step(:pointer(1.0, 0.3), 1.02s, even) == steady.step(:pointer(1.0, 0.3), 20ms, even)
}

test "a stall counts as one longest step" {
  var stalled = Writer(abcd)
  _ = stalled.step(:absent, 0s, even)
  var steady = copy stalled
  expect stalled.step(:pointer(1.0, 0.3), 1h, even) == steady.step(:pointer(1.0, 0.3), 100ms, even)
}

test "a clock that's set back moves nothing, and steering goes on from there" {
  var writer = Writer(abcd)
  before = writer.hold(:pointer(1.0, 1.0 / 3.0), 1.1s)
  expect writer.step(:pointer(1.0, 1.0 / 3.0), -5h, even) == before
  expect writer.hold(:pointer(1.0, 1.0 / 3.0), 1s).text == "bb"
}

test "the speed can be changed while writing" {
  var writer = Writer(abcd)
  expect writer.hold(:pointer(1.0, 1.0 / 3.0), 1.1s).text == "b"
  writer.options.speed = 6.0
  expect writer.hold(:pointer(1.0, 1.0 / 3.0), 1s).text == "bbbb"
}

test "an alphabet that can't be steered through is refused" {
  expect Writer([]) fails :too_few_letters
  expect Writer(["a"]) fails :too_few_letters
  expect Writer(["a", ""]) fails :empty_letter(1)
  expect Writer(["a", "b", "a"]) fails :repeated_letter("a")
}

test "positions and weights that mean nothing are refused" {
  var writer = Writer(["a", "b"])
  bad = each(F64.nan(), F64.infinity())
  input = each(Input.pointer(bad, 0.0), Input.pointer(0.0, bad), Input.axis(bad))
  expect writer.step(input, 0s, _ => [1.0, 1.0]) fails :input_not_finite
  expect writer.step(:absent, 0s, _ => [1.0]) fails :wrong_weight_count(2, 1)
  expect writer.step(:absent, 0s, _ => [1.0, bad]) fails :bad_weight(1)
  expect writer.step(:absent, 0s, _ => [-1.0, 1.0]) fails :bad_weight(0)
}

test "too many weights are refused, as are too few" {
  var writer = Writer(abcd)
  count = each(0, 3, 5, 40)
  expect writer.step(:absent, 0s, _ => List.filled(count, 1.0)) fails :wrong_weight_count(4, count)
}

test "bad weights are refused for a box at any depth, and not only for the root" {
  var writer = Writer(abcd, Options { open_height: 0.05 })
  bad: List<F64> = each([1.0, 1.0, 1.0, 1.0, 0.0], [1.0, 1.0, 1.0, -1.0])
  problem: StepError = if bad.size == 5 { :wrong_weight_count(4, 5) } else { :bad_weight(3) }
  expect writer.step(:absent, 0s, text => if text == "dc" { bad } else { even(text) }) fails problem
}

test "a refusal says what was wrong" {
  expect "{AlphabetError.repeated_letter("a")}" == `the letter "a" is in the alphabet twice`
  expect "{StepError.wrong_weight_count(27, 26)}" == "expected 27 weights, but got 26"
}

data ModelDown {}

fn broken(_text: Str) -> List<F64> { fail ModelDown {} }

test "a step whose weights fail can be tried again, as if it had never been" {
  var writer = Writer(abcd, Options { speed: 20.0 })
  _ = writer.hold(:pointer(1.0, 0.3), 1s)
  var undisturbed = copy writer
  input = each(Input.pointer(1.0, 0.3), Input.pointer(0.0, 0.1))
  expect writer.step(input, 1.1s, broken) fails ModelDown {}
  expect writer.step(input, 1.1s, even) == undisturbed.step(input, 1.1s, even)
}

test "a letter can be several characters, and is written and removed whole" {
  var writer = Writer(["é", "the ", "👩‍🚀", "\n"])
  expect writer.hold(:pointer(1.0, 0.6), 2.2s).text == "👩‍🚀the "
  expect writer.hold(:pointer(0.0, 0.5), 1s).text == "👩‍🚀"
}

test "each of 20,000 letters has room, though one has all the weight" {
  var writer = Writer(List.filled_by(20_000, index => "<{index}>"), Options { open_height: 1.0 })
  frame = writer.step(:absent, 0s, _ => List.filled_by(20_000, index => if index == 9 {
    1e300
  } else {
    0.0
  }))

  expect frame.boxes.size == 20_001
  expect frame.boxes.all(box => box.bottom - box.top > 0.99 * 0.05 / 20_000.0)
}

test "the options work at their limits, and so does any time" {
  var writer = Writer(abcd, Options { speed: 20.0, open_height: 0.001, longest_step: 500ms })
  _ = writer.step(:absent, Duration.from_ms(Int.min_value()), even)
  expect writer.step(:pointer(1.0, 1.0 / 3.0), 0s, even).text.starts_with("bbbb")
  expect writer.step(:pointer(0.0, 0.5), Duration.from_ms(Int.max_value()), even).text == ""
}
