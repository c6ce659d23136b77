// A message is finished by steering on into an ending's box.
import steering { AlphabetError, EndingsError, Frame, Input, Options, Writer }

const letters: List<Text> = ["a", "b", ".", "!"]
const endings: List<Text> = [".", "!"]

fn even(_text: Str) -> List<F64> { [1.0, 1.0, 1.0, 1.0] }

test "an ending has to be a letter, and some letter has to be left to write with" {
  expect Writer.with_endings(letters, [".", "?"]) fails :not_in_alphabet("?")
  expect Writer.with_endings(letters, [""]) fails :not_in_alphabet("")
  expect Writer.with_endings(letters, ["a", "b", ".", "!"]) fails :only_endings
  expect Writer.with_endings(letters, ["!", "a", "b", ".", "a"]) fails :only_endings
  expect Writer.with_endings(["a", ".", "a"], ["."]) fails :repeated_letter("a")
  expect "{EndingsError.not_in_alphabet("?")}" == `the ending "?" isn't in the alphabet`
}

test "naming an ending twice is the same as once" {
  var once = Writer.with_endings(letters, endings)
  var twice = Writer.with_endings(letters, ["!", ".", "!", "."])
  expect twice.step(:absent, 0s, even) == once.step(:absent, 0s, even)
}

test "the boxes of endings say so, and no others do" {
  var writer = Writer.with_endings(letters, endings)
  boxes = writer.step(:absent, 0s, even).boxes
  expect boxes.count(box => box.is_ending) == 10
  expect boxes.all(box => box.is_ending == (box.letter == "." or box.letter == "!"))
}

// This only compiles while `Writer.new` has just these failures.
fn is_too_short(alphabet: [Text]) -> Bool {
  _ = Writer(alphabet) catch error {
    return match error {
      :too_few_letters => true
      :empty_letter(_) | :repeated_letter(_) => false
    }
  }

  false
}

test "a caller with no endings has no new failures to handle" { expect is_too_short(["a"]) }
