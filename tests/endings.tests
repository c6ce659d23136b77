// A message is finished by steering on into an ending's box.
import steering { AlphabetError, EndingsError, Input, Message, Options, Speed, Writer }
import ./helpers { ModelDown, Session, even, repeated, without_repeats }

const letters: List<Text> = ["a", "b", ".", "!"]
const endings: List<Text> = [".", "!"]

fn new_session(alphabet: [Text] = letters, options: Options = Options {}) -> Session {
  Session(Writer.with_endings(alphabet, endings, options), :fixed(even(4)), 70ms)
}

const toward_b = Input.pointer(1.0, 0.4)
const b_by_full_stop = Message { text: "b", ending: "." }

// One more step toward "b" finishes it.
fn about_to_finish() -> Session {
  var session = new_session()
  expect session.hold(toward_b, 35) == repeated("", 14) + repeated("b", 14) + repeated("b.", 7)
  session
}

test "an ending has to be a letter, and some letter has to be left to write with" {
  expect Writer.with_endings(letters, [".", "?"]) fails :not_in_alphabet("?")
  expect Writer.with_endings(letters, [""]) fails :not_in_alphabet("")
  expect Writer.with_endings(letters, ["a", "b", ".", "!"]) fails :only_endings
  expect Writer.with_endings(letters, ["!", "a", "b", ".", "a"]) fails :only_endings
  expect Writer.with_endings(["a", ".", "a"], ["."]) fails :repeated_letter("a")
  expect "{EndingsError.not_in_alphabet("?")}" == `the ending "?" isn't in the alphabet`
}

test "naming an ending twice is the same as once" {
  var once = Writer.with_endings(letters, endings)
  var twice = Writer.with_endings(letters, ["!", ".", "!", "."])
  expect twice.step(:absent, 0s, _ => even(4)) == once.step(:absent, 0s, _ => even(4))
}

test "the boxes of endings say so, and no others do" {
  boxes = new_session().frame.boxes
  expect boxes.count(box => box.is_ending) == 10
  expect boxes.all(box => box.is_ending == (box.letter == "." or box.letter == "!"))
}

test "an ending's box is weighed as the start of a message" {
  expect new_session().asked == ["", "a", "b", "", ""]
}

test "the boxes inside an ending are weighed by the text after it, before it's finished" {
  var session = new_session()
  _ = session.hold(toward_b, 32)
  expect session.frame.text == "b."
  expect session.asked.all(text => not text.contains(".") and not text.contains("!"))

  // This opens "b.ab" and "b.ba", among others.
  session.asked.clear()
  session.writer.options.open_height = 0.05
  session.step(:absent)
  expect session.asked.has("ab") and session.asked.has("ba")
}

test "an ending's characters inside another letter end nothing" {
  var session = new_session(["a", "a.", ".", "!"])
  expect session.hold(toward_b, 35) == repeated("", 14) + repeated("a.", 14) + repeated("a..", 7)
  expect session.asked.has("a.") and session.asked.has("a.a")
  expect not session.frame.boxes.any(box => box.letter == "a." and box.is_ending)
  session.step(toward_b)
  expect session.frame.finished == [Message { text: "a.", ending: "." }]
}

test "steering on into an ending finishes the message, and the next is written inside it" {
  var session = about_to_finish()
  session.step(toward_b)
  expect session.frame.finished == [b_by_full_stop] and session.frame.text == ""

  expect session.hold(toward_b, 28) == repeated("", 6) + repeated("b", 15) + repeated("b.", 7)
  session.step(toward_b)
  expect session.frame.finished == [b_by_full_stop] and session.frame.text == ""
  expect session.asked.all(text => not text.contains(".") and not text.contains("!"))
}

test "the ending's box becomes the root, and no box moves" {
  var session = about_to_finish(), plain = Session(Writer(letters), :fixed(even(4)), 70ms)
  session.step(toward_b)
  _ = plain.hold(toward_b, 36)

  (root, boxes) = (session.frame.boxes[0], session.frame.boxes)
  expect root.depth == 0 and root.letter == "" and root.letter_index is none and not root.is_ending
  expect boxes.map(box => (box.top, box.bottom, box.left, box.depth + 2))
    == plain.frame.boxes.map(box => (box.top, box.bottom, box.left, box.depth))

  // Nor is any box weighed again, in that step or the next.
  session.step(:absent)
  expect session.frame.boxes == boxes and session.asked.size == plain.asked.size
}

test "an axis can finish a message" {
  var session = new_session()
  _ = session.hold(:axis(0.46), 35)
  session.step(:axis(0.46))
  expect session.frame.finished == [b_by_full_stop]
}

test "an ending that isn't finished is backed out of like any letter" {
  var session = about_to_finish()
  expect without_repeats(session.hold(:pointer(0.0, 0.6), 40)) == ["b.", "b", ""]
}

test "backing out stops at a finished ending, where the view is as a new writer's" {
  var session = about_to_finish()
  session.step(toward_b)
  expect session.hold(:pointer(0.0, 0.5), 20) == repeated("", 20)
  expect session.frame == new_session().frame
}

test "a step that fails finishes nothing, and the message is finished once when it's tried again" {
  var session = about_to_finish()
  session.writer.options.open_height = 0.02
  session.model = :down
  expect session.step(toward_b) fails ModelDown {}
  session.model = :fixed(even(4))
  session.step(toward_b, 0s)
  expect session.frame.finished == [b_by_full_stop]
  _ = session.hold(toward_b, 1)
}

// The ending's box fills the view, though no step that headed in has left it so.
fn slid_into_an_ending(x: F64 = 0.5) -> Session {
  var session = new_session()
  expect session.hold(:pointer(1.0, 0.35), 36).last() == "bb"
  expect session.hold(:pointer(x, 1.0), 40).last() == "b."
  expect session.is_filled_by_a_full_stop()
  session
}

fn Session.is_filled_by_a_full_stop(self) -> Bool {
  box = @frame.boxes[0]
  box.letter == "." and box.is_ending and box.top == 0.0 and box.bottom == 1.0 and box.left == 0.0
}

test "sliding, resting and backing out finish nothing, even inside an ending that fills the view" {
  var session = slid_into_an_ending()
  expect session.hold(:pointer(0.5, 0.5), 10) == repeated("b.", 10)
  session.step(:pointer(0.0, 0.5), 10ms)
  expect session.frame.text == "b." and session.frame.finished.is_empty()
  expect session.is_filled_by_a_full_stop()

  session.step(:pointer(1.0, 0.5))
  expect session.frame.finished == [b_by_full_stop] and session.frame.text == ""
}

test "a step that heads in finishes nothing unless it makes the boxes grow" {
  var session = slid_into_an_ending()
  (x, time, speed) = each(
    (1.0, 0s, 2.0),
    (1.0, -1s, 2.0),
    (1.0, 70ms, 0.0),
    (0.54, 70ms, 20.0),  // This is on the rim of the rest radius, give or take a rounding error.
  )

  session.writer.options.speed = Speed(speed)
  session.step(:pointer(x, 0.5), time)
  expect session.frame.finished.is_empty() and session.is_filled_by_a_full_stop()
}

test "an axis that's waiting or at a stop finishes nothing, and nor does an absent input" {
  var session = slid_into_an_ending()
  (input, speed) = each((Input.axis(0.29), 2.0), (Input.axis(0.95), 20.0), (Input.absent, 2.0))
  session.writer.options.speed = Speed(speed)
  session.step(input)
  expect session.frame.finished.is_empty() and session.is_filled_by_a_full_stop()
}

test "an axis in a turning stretch finishes nothing, and a little nearer its middle it does" {
  var session = slid_into_an_ending()
  session.writer.options.turn_wait = 0s
  (turning, heading_in) = each((each(0.225, 0.226, 0.2999), 0.3), (each(0.775, 0.774, 0.7001), 0.7))
  session.step(:axis(turning), 10ms)
  expect session.frame.finished.is_empty() and session.is_filled_by_a_full_stop()
  session.step(:axis(heading_in), 10ms)
  expect session.frame.finished == [b_by_full_stop]
}

test "a pointer that's all but sliding leaves an ending in the text, to be backed out of" {
  var session = slid_into_an_ending(x: 0.501)
  expect session.hold(:pointer(0.0, 0.5), 60).last() == ""
}

test "heading in finishes an ending that was slid into, right up to a tie" {
  var session = slid_into_an_ending(x: 0.501)
  session.step(
    each(
      Input.pointer(1.0, 0.5),
      Input.pointer(0.55, 0.5),
      Input.pointer(0.75, each(0.75, 0.25)),
      Input.pointer(1.2, each(1.5, -0.5)),
      Input.axis(each(0.3, 0.7)),
    )
  )

  expect session.frame.finished == [b_by_full_stop] and session.frame.text == ""
}

test "an ending that was slid into outlasts a long absence, and the next step in finishes it" {
  var session = slid_into_an_ending(x: 0.501)
  expect session.hold(:absent, 100) == repeated("b.", 100)
  session.step(each(Input.pointer(1.0, 0.5), Input.axis(0.5)))
  expect session.frame.finished == [b_by_full_stop] and session.frame.text == ""
}

test "a pointer that's further up or down than right finishes nothing" {
  var session = slid_into_an_ending(x: 0.501)
  (x, y) = each((0.75, 0.76), (0.75, 0.24), (0.99, 1.0))
  expect session.hold(:pointer(x, y), 1) == ["b."] and session.is_filled_by_a_full_stop()
}

// An axis that slides up then runs into the ending.
fn with_the_ending_on_top() -> Session {
  Session(Writer.with_endings([".", "a", "b"], ["."]), :fixed(even(3)), 100ms)
}

test "an axis in a turning stretch leaves an ending in the text, until it heads in" {
  var session = with_the_ending_on_top()
  (position, count) = each((0.25, 43), (0.29, 19))
  expect session.hold(:axis(position), count).last() == "."
  session.step(:axis(0.5))
  expect session.frame.finished == [Message { text: "", ending: "." }]
}

test "an axis at the edge of heading in finishes a message by itself" {
  var session = with_the_ending_on_top()
  _ = session.hold(:axis(0.3), 12)
  session.step(:axis(0.3))
  expect session.frame.finished == [Message { text: "", ending: "." }]
}

test "one step can finish several messages, and returns the oldest first" {
  var session = new_session(options: Options { speed: 20.0, longest_step: 500ms })
  session.step(:pointer(1.0, 0.213), 475ms)
  expect session.frame.finished == [Message { text: "a", ending: "!" }, b_by_full_stop]
  expect session.frame.text == ""
}

test "a message with no letters is delivered like any other" {
  var session = new_session()
  expect session.hold(:pointer(1.0, 0.6), 21) == repeated("", 14) + repeated(".", 7)
  session.step(:pointer(1.0, 0.6))
  expect session.frame.finished == [Message { text: "", ending: "." }]
}

// This only compiles while `Writer.new` has just these failures.
fn is_too_short(alphabet: [Text]) -> Bool {
  _ = Writer(alphabet) catch error {
    return match error {
      :too_few_letters => true
      :empty_letter(_) | :repeated_letter(_) => false
    }
  }

  false
}

test "a caller with no endings has only the alphabet's failures to handle" {
  expect is_too_short(["a"])
}
