import ./tests/helpers { ModelDown, Session, even, repeated }

const abcd: List<Text> = ["a", "b", "c", "d"]

// At the default speed a letter then takes 50 steps, which make two doublings.
fn new_session(letters: [Text] = abcd, options: Options = Options {}) -> Session {
  Session(Writer(letters, options), :fixed(even(4)), 20ms)
}

test "at first the root is as tall as the view, and nothing is written" {
  var writer = Writer(["a", "b"], Options { open_height: 0.6 })
  frame = writer.step(:pointer(1.0, 0.0), 9h, _ => [1.0, 1.0])
  expect frame.text == ""
  expect frame.boxes == [
    LetterBox {
      letter: "",
      letter_index: none,
      depth: 0,
      top: 0.0,
      bottom: 1.0,
      left: 0.5,
      is_written: true,
    },
    LetterBox {
      letter: "a",
      letter_index: 0,
      depth: 1,
      top: 0.0,
      bottom: 0.5,
      left: 0.75,
      is_written: false,
    },
    LetterBox {
      letter: "b",
      letter_index: 1,
      depth: 1,
      top: 0.5,
      bottom: 1.0,
      left: 0.75,
      is_written: false,
    },
  ]
}

test "even a letter that's certain isn't written until it's steered into" {
  var writer = Writer(["a", "b"])
  expect writer.step(:absent, 0s, _ => [1.0, 0.0]).text == ""
}

// A third of the way down is 0.1111… in base 4.
const toward_b = Input.pointer(1.0, 1.0 / 3.0)

test "pointing at one place writes its letters, and backing out removes them one by one" {
  var session = new_session()
  expect session.hold(toward_b, 155).last() == "bbb"
  for remaining in ["bb", "b", "", ""] {
    expect session.hold(:pointer(0.0, 0.5), 50).last() == remaining
  }
}

test "going in along the line between two boxes writes the lower one, and then its first letters" {
  var session = Session(Writer(["a", "b"]), :fixed(even(2)), 70ms)
  expect session.hold(:pointer(1.0, 0.5), 25)
    == repeated("", 7) + repeated("b", 7) + repeated("ba", 7) + repeated("baa", 4)
}

test "an axis writes, stops and backs out" {
  var session = new_session()
  expect session.hold(:axis(0.5 + 0.2 / 3.0), 105).last() == "cc"
  written = session.frame
  _ = session.hold(:axis(each(0.0, 1.0)), 50)
  expect session.frame == written
  expect session.hold(:axis(0.125), 50).last() == "c"
}

test "nothing moves while the pointer rests or is away" {
  var session = new_session()
  _ = session.hold(:pointer(0.9, 0.3), 150)
  before = session.frame
  _ = session.hold(each(Input.absent, Input.pointer(0.52, 0.48)), 250)
  expect session.frame == before
}

test "the first step after a pause moves by one frame, however long the pause was" {
  var paused = new_session()
  _ = paused.hold(:pointer(0.9, 0.3), 50)
  var steady = copy paused
  _ = paused.hold(each(Input.absent, Input.pointer(0.5, 0.5), Input.axis(1.0)), each(1, 3, 250))

  paused.step(:pointer(1.0, 0.3))
  steady.step(:pointer(1.0, 0.3))
  expect paused.frame == steady.frame
}

test "time that passes while the speed is zero isn't made up for later" {
  var paused = new_session(), steady = new_session()
  paused.writer.options.speed = 0.0
  _ = paused.hold(:pointer(1.0, 0.3), 50)
  paused.writer.options.speed = 2.0

  paused.step(:pointer(1.0, 0.3))
  steady.step(:pointer(1.0, 0.3))
  expect paused.frame == steady.frame
}

test "a stall counts as one longest step" {
  var stalled = new_session(), steady = new_session()
  stalled.step(:pointer(1.0, 0.3), 1h)
  steady.step(:pointer(1.0, 0.3), 100ms)
  expect stalled.frame == steady.frame
}

test "a clock that's set back moves nothing, and steering goes on from there" {
  var session = new_session()
  _ = session.hold(toward_b, 55)
  before = session.frame
  session.step(toward_b, -5h)
  expect session.frame == before
  expect session.hold(toward_b, 50).last() == "bb"
}

test "the speed can be changed while writing" {
  var session = new_session()
  expect session.hold(toward_b, 55).last() == "b"
  session.writer.options.speed = 6.0
  expect session.hold(toward_b, 50).last() == "bbbb"
}

test "an alphabet that can't be steered through is refused" {
  expect Writer([]) fails :too_few_letters
  expect Writer(["a"]) fails :too_few_letters
  expect Writer(["a", ""]) fails :empty_letter(1)
  expect Writer(["a", "b", "a"]) fails :repeated_letter("a")
}

test "positions and weights that mean nothing are refused" {
  var writer = Writer(["a", "b"])
  bad = each(F64.nan(), F64.infinity())
  input = each(Input.pointer(bad, 0.0), Input.pointer(0.0, bad), Input.axis(bad))
  expect writer.step(input, 0s, _ => [1.0, 1.0]) fails :input_not_finite
  expect writer.step(:absent, 0s, _ => [1.0]) fails :wrong_weight_count(2, 1)
  expect writer.step(:absent, 0s, _ => [1.0, bad]) fails :bad_weight(1)
  expect writer.step(:absent, 0s, _ => [-1.0, 1.0]) fails :bad_weight(0)
}

test "too many weights are refused, as are too few" {
  var writer = Writer(abcd)
  count = each(0, 3, 5, 40)
  expect writer.step(:absent, 0s, _ => List.filled(count, 1.0)) fails :wrong_weight_count(4, count)
}

test "bad weights are refused for a box at any depth, and not only for the root" {
  var writer = Writer(abcd, Options { open_height: 0.05 })
  bad: List<F64> = each([1.0, 1.0, 1.0, 1.0, 0.0], [1.0, 1.0, 1.0, -1.0])
  problem: StepError = if bad.size == 5 { :wrong_weight_count(4, 5) } else { :bad_weight(3) }
  expect writer.step(:absent, 0s, text => if text == "dc" { bad } else { even(4) }) fails problem
}

test "a refusal says what was wrong" {
  expect "{AlphabetError.repeated_letter("a")}" == `the letter "a" is in the alphabet twice`
  expect "{StepError.wrong_weight_count(27, 26)}" == "expected 27 weights, but got 26"
}

fn refusal_of(letters: [Text], endings: [Text]) -> Text? {
  _ = Writer.with_endings(letters, endings) catch error { return "{error}" }
  none
}

test refusal_of {
  ["a"], []              => "an alphabet needs at least two letters"
  ["a", ""], []          => "the letter at index 1 is empty"
  ["a", "b"], ["a", "b"] => "an alphabet needs a letter that isn't an ending"
}

test "a step whose weights fail can be tried again, as if it had never been" {
  var session = new_session(options: Options { speed: 20.0 })
  _ = session.hold(:pointer(1.0, 0.3), 50)
  var undisturbed = copy session
  input = each(Input.pointer(1.0, 0.3), Input.pointer(0.0, 0.1))
  session.model = :down
  expect session.step(input, 100ms) fails ModelDown {}

  session.model = undisturbed.model
  session.step(input, 0s)
  undisturbed.step(input, 100ms)
  expect session.frame == undisturbed.frame
}

test "a letter can be several characters, and is written and removed whole" {
  var session = new_session(["é", "the ", "👩‍🚀", "\n"])
  expect session.hold(:pointer(1.0, 0.6), 110).last() == "👩‍🚀the "
  expect session.hold(:pointer(0.0, 0.5), 50).last() == "👩‍🚀"
}

test "each of 20,000 letters has room, though one has all the weight" {
  var writer = Writer(List.filled_by(20_000, index => "<{index}>"), Options { open_height: 1.0 })
  frame = writer.step(:absent, 0s, _ => List.filled_by(20_000, index => if index == 9 {
    1e300
  } else {
    0.0
  }))

  expect frame.boxes.size == 20_001
  expect frame.boxes.all(box => box.bottom - box.top > 0.99 * 0.05 / 20_000.0)
}

test "the options work at their limits, and so does any time" {
  var writer = Writer(abcd, Options { speed: 20.0, open_height: 0.001, longest_step: 500ms })
  _ = writer.step(:absent, Duration.from_ms(Int.min_value()), _ => even(4))
  expect writer.step(toward_b, 0s, _ => even(4)).text.starts_with("bbbb")
  expect writer.step(:pointer(0.0, 0.5), Duration.from_ms(Int.max_value()), _ => even(4)).text == ""
}
