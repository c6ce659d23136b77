// A step's work depends on what's in view, and not on the letters that were written before that.
// It's measured by the bytes that the step allocates, since a test's clock doesn't run.
import sim
import steering { Frame, Input, Options, Writer }
import ./helpers { Session, even, sure_of }

const letters: List<Text> = ["a", "b", "c"]

// Half a second is then ten doublings, which writes 200 of a letter that has all the weight.
const hurried = Options { speed: 20.0, open_height: 1.0, longest_step: 500ms }

fn new_session(weights: [F64], endings: [Text] = []) -> Session {
  var session = Session(Writer.with_endings(letters, endings, hurried), :fixed(weights), 500ms)
  session.records_requests = false
  session
}

fn Session.bytes_to_step(edit self, input: Input, time: Duration) -> Int {
  sim.bytes_allocated(() => @step(input, time))
}

test "a pointer left in a corner doesn't slow the steps down, and nor does erasing what it wrote" {
  (letter, corner) = each((0, Input.pointer(0.9, 0.0)), (2, Input.pointer(0.9, 1.0)))
  var early = new_session(sure_of(letter, 3)), late = new_session(sure_of(letter, 3))
  while early.frame.text.size < 300 { early.step(corner) }
  while late.frame.text.size < 5000 { late.step(corner) }

  input = each(corner, Input.pointer(0.0, 0.5))
  expect late.bytes_to_step(input, 16ms) < 2 * early.bytes_to_step(input, 16ms)
}

type Letter = Int where 0 <= it < 3
type Quarters = Int where 0 <= it <= 4
type StepCount = Int where 2 <= it <= 12

// A leg goes in at full speed, and then tries ordinary frames with the pointer at (x, y).
data Leg { likely_letter: Letter, toward: Quarters, count: StepCount, x: Quarters, y: Quarters }
type Legs = List<Leg> where it.size <= 4

// A step may work on the boxes of the frames before and after it, and on the letters that it writes
// or removes. With the rest of the text, it may only make a few copies.
fn budget(before: Frame, after: Frame) -> Int {
  var kept = 0
  while before.text.get(kept) is some(letter) and after.text.get(kept) == letter { kept += 1 }

  changed = before.text.size + after.text.size - 2 * kept
  4000 * (before.boxes.size + after.boxes.size + changed) + 8 * kept
}

// One step may go over its budget, since a list that outgrows its room is moved whole.
fn Session.hold_within_budget(edit self, x: Quarters, y: Quarters, time: Duration, count: Int) {
  var was_over = false
  for _ in 0..count {
    before = @frame
    bytes = @bytes_to_step(:pointer(F64(x) / 4.0, F64(y) / 4.0), time)
    allowed = budget(before, @frame)
    expect bytes <= allowed or not was_over
    was_over = bytes > allowed
  }
}

test "wherever the writer goes, a step does no work for letters that are out of view" (legs: Legs) {
  var session = new_session(sure_of(0, 3))
  for leg in legs {
    session.model = :fixed(sure_of(leg.likely_letter, 3))
    session.hold_within_budget(4, leg.toward, 500ms, leg.count)
    session.hold_within_budget(leg.x, leg.y, 16ms, 2)
  }
}

// What a writer holds is measured by copying it.
fn bytes_held(writer: Writer) -> Int {
  var copies = List<Writer>()
  sim.bytes_allocated(() => copies.push(writer))
}

// The most bytes that a step allocated, and the most that the writer held, over some messages.
fn Session.talk(edit self, message_count: Int) -> (Int, Int) {
  var finished = 0, most_allocated = 0, most_held = 0
  while finished < message_count {
    most_allocated = max(most_allocated, @bytes_to_step(:pointer(1.0, 0.4), 100ms))
    most_held = max(most_held, bytes_held(@writer))
    finished += @frame.finished.size
  }

  (most_allocated, most_held)
}

test "after 20,000 messages a step does no more work, and the writer holds no more" {
  var session = new_session(even(3), endings: ["c"])
  early = session.talk(1000)
  _ = session.talk(18_000)
  late = session.talk(1000)
  expect late.0 < 2 * early.0 and 0 < late.1 < 2 * early.1
}

test "a long message is delivered whole, and then forgotten" {
  var session = new_session(sure_of(0, 3), endings: ["c"])
  while session.frame.text.size < 100_000 { session.step(:pointer(0.9, 0.0)) }
  (written, held) = (session.frame.text, bytes_held(session.writer))

  session.model = :fixed(sure_of(2, 3))
  while session.frame.finished.is_empty() { session.step(:pointer(1.0, 0.5), 100ms) }
  expect session.frame.finished[0].text.starts_with(written)
  expect bytes_held(session.writer) < held / 1000
}

test "endings that were slid through slow no step down, and heading in finishes them all" {
  var session = new_session(sure_of(0, 3), endings: ["a"])
  while session.frame.text.size < 20_000 {
    session.step(:pointer(0.9, 0.0))
    expect session.frame.finished.is_empty()
  }

  session.hold_within_budget(3, 0, 16ms, 4)
  written = session.frame.text.size
  session.step(:pointer(1.0, 0.0), 16ms)
  expect session.frame.finished.size + session.frame.text.size >= written
  expect session.frame.boxes[0].depth == 0  // No ending that fills the view is left.
}
