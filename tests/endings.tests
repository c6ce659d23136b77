// A message is finished by steering on into an ending's box.
import steering { AlphabetError, EndingsError, Frame, Input, Options, Writer }

const letters: List<Text> = ["a", "b", ".", "!"]
const endings: List<Text> = [".", "!"]

fn even(_text: Str) -> List<F64> { [1.0, 1.0, 1.0, 1.0] }

type Session {
  writer: Writer,
  now: Duration = 0s,
  frame: Frame = Frame { boxes: [], text: "" },
  asked: List<Text> = [],  // Every text that the weights have been asked for.
}

// Takes the first step.
fn Session.new(alphabet: [Text] = letters, options: Options = Options {}) -> Session {
  var session = Session { writer: Writer.with_endings(alphabet, endings, options) }
  session.step(:absent, 0s)
  session
}

fn Session.step(edit self, input: Input, time: Duration = 70ms) {
  @frame = @writer.step(input, @now + time, text => {
    @asked.push(text)
    even(text)
  })

  @now += time
}

fn Session.hold(edit self, input: Input, count: Int) {
  for _ in 0..count { @step(input) }
}

test "an ending has to be a letter, and some letter has to be left to write with" {
  expect Writer.with_endings(letters, [".", "?"]) fails :not_in_alphabet("?")
  expect Writer.with_endings(letters, [""]) fails :not_in_alphabet("")
  expect Writer.with_endings(letters, ["a", "b", ".", "!"]) fails :only_endings
  expect Writer.with_endings(letters, ["!", "a", "b", ".", "a"]) fails :only_endings
  expect Writer.with_endings(["a", ".", "a"], ["."]) fails :repeated_letter("a")
  expect "{EndingsError.not_in_alphabet("?")}" == `the ending "?" isn't in the alphabet`
}

test "naming an ending twice is the same as once" {
  var once = Writer.with_endings(letters, endings)
  var twice = Writer.with_endings(letters, ["!", ".", "!", "."])
  expect twice.step(:absent, 0s, even) == once.step(:absent, 0s, even)
}

test "the boxes of endings say so, and no others do" {
  boxes = Session().frame.boxes
  expect boxes.count(box => box.is_ending) == 10
  expect boxes.all(box => box.is_ending == (box.letter == "." or box.letter == "!"))
}

test "an ending's box is weighed as the start of a message" {
  expect Session().asked == ["", "a", "b", "", ""]
}

test "the boxes inside an ending are weighed by the text after it, before it's finished" {
  var session = Session()
  session.hold(:pointer(1.0, 0.4), 32)
  expect session.frame.text == "b."
  expect session.asked.all(text => not text.contains(".") and not text.contains("!"))

  // This opens "b.ab" and "b.ba", among others.
  session.asked.clear()
  session.writer.options.open_height = 0.05
  session.step(:absent)
  expect session.asked.has("ab") and session.asked.has("ba")
}

test "an ending's characters inside another letter end nothing" {
  var session = Session(["a", "a.", ".", "!"])
  session.hold(:pointer(1.0, 0.4), 15)
  expect session.frame.text == "a." and session.asked.has("a.") and session.asked.has("a.a")
  expect not session.frame.boxes.any(box => box.letter == "a." and box.is_ending)
}

// This only compiles while `Writer.new` has just these failures.
fn is_too_short(alphabet: [Text]) -> Bool {
  _ = Writer(alphabet) catch error {
    return match error {
      :too_few_letters => true
      :empty_letter(_) | :repeated_letter(_) => false
    }
  }

  false
}

test "a caller with no endings has no new failures to handle" { expect is_too_short(["a"]) }
