// A step's work depends on what's in view, and not on the letters that were written before that.
// It's measured by the bytes that the step allocates, since a test's clock doesn't run.
import sim
import steering { Frame, Input, Options, Writer }

const letters: List<Text> = ["a", "b", "c"]

// Half a second is then ten doublings, which writes 200 of a letter that has all the weight.
const hurried = Options { speed: 20.0, open_height: 1.0, longest_step: 500ms }

type Session {
  writer: Writer,
  weights: List<F64>,
  now: Duration = 0s,
  frame: Frame = Frame { boxes: [], text: "" },
}

fn Session.new(likely_letter: Int) -> Session {
  weights = List.filled_by(letters.size, letter => if letter == likely_letter { 1.0 } else { 0.0 })
  var session = Session { writer: Writer(letters, hurried), weights }
  _ = session.step(:absent, 0s)
  session
}

// Returns the bytes that the step allocated.
fn Session.step(edit self, input: Input, time: Duration) -> Int {
  @now += time
  sim.bytes_allocated(() => { @frame = @writer.step(input, @now, _ => @weights) })
}

test "a pointer left in a corner doesn't slow the steps down, and nor does erasing what it wrote" {
  (letter, corner) = each((0, Input.pointer(0.9, 0.0)), (2, Input.pointer(0.9, 1.0)))
  var early = Session(letter), late = Session(letter)
  while early.frame.text.size < 300 { _ = early.step(corner, 500ms) }
  while late.frame.text.size < 5000 { _ = late.step(corner, 500ms) }

  input = each(corner, Input.pointer(0.0, 0.5))
  expect late.step(input, 16ms) < 2 * early.step(input, 16ms)
}
