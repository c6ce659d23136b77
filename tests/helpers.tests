// What the tests share: a session that steps a Writer, weights for it, and a hand that steers it.
import random { Rng }
import steering { Frame, Input, LetterBox, Writer }

// A Writer, along with the model and the clock that its caller would keep.
pub data Session {
  writer: Writer,
  model: FakeModel,
  step_time: Duration,  // How long a step takes, unless it says otherwise.
  now: Duration = 0s,
  frame: Frame = Frame { boxes: [], text: "" },  // From the last step that succeeded.
  asked: List<Text> = [],                        // The texts that the model was asked about.

  // Tests of long texts turn this off, since `asked` would cost more than the steps themselves.
  records_requests: Bool = true,
}

// Takes the first step, which moves nothing.
pub fn Session.new(take writer: Writer, take model: FakeModel, step_time: Duration) -> Session {
  var session = Session { writer, model, step_time }
  session.step(:absent, 0s)
  session
}

// The time passes even if the step fails.
pub fn Session.step(edit self, input: Input, time: Duration? = none) {
  @now += time else @step_time
  @frame = @writer.step(input, @now, text => {
    if @records_requests { @asked.push(text) }
    @model.weights_after(text)
  })
}

// Takes steps that finish nothing, and returns the text after each.
pub fn Session.hold(edit self, input: Input, count: Int, time: Duration? = none) -> List<Text> {
  List.filled_by(count, _ => {
    @step(input, time)
    expect @frame.finished.is_empty()
    copy @frame.text
  })
}

pub fn repeated(text: Str, count: Int) -> List<Text> { List<Text>.filled(count, text) }

// Keeps one of each run of equal texts.
pub fn without_repeats(take texts: List<Text>) -> List<Text> {
  texts.dedup()
  texts
}

pub type FakeModel =
  | fixed(List<F64>)              // It gives these weights after any text.
  | random(rng: Rng, count: Int)  // It never gives the same weights twice.
  | banana                        // It's README.md's first model, for "a", "b" and "n".
  | down                          // It fails every request.

pub data ModelDown {}

fn FakeModel.weights_after(edit self, text: Str) -> List<F64> {
  match edit self {
    :fixed(weights) => weights
    :random(rng, count) => List.filled_by(count, _ => 0.2 + rng.float())
    :banana if text.is_empty() => [1.0, 8.0, 1.0]
    :banana => if text.ends_with("a") { [1.0, 1.0, 8.0] } else { [8.0, 1.0, 1.0] }
    :down => fail ModelDown {}
  }
}

// Weights for `count` letters that are all as likely.
pub fn even(count: Int) -> List<F64> { List.filled(count, 1.0) }

// Weights for `count` letters, of which only this one has any.
pub fn sure_of(letter: Int, count: Int) -> List<F64> {
  List.filled_by(count, index => if index == letter { 1.0 } else { 0.0 })
}

pub type Device = pointer | axis

// Either device aims a little beyond the box, which draws it toward the crosshair as it grows.
pub fn Device.aim_at(self, box: LetterBox) -> Input {
  middle = (box.top + box.bottom) / 2.0
  match self {
    :pointer => :pointer(0.9, middle)
    :axis => :axis(0.25 + 0.5 * middle)
  }
}

// The innermost box on the way to `goal`, whose letters have to be one byte each.
pub fn box_toward(goal: Str, frame: Frame) -> LetterBox {
  var target = frame.boxes[0]
  for box in frame.boxes[1..] {
    if box.depth <= target.depth or target.depth >= goal.size { break }
    if box.depth == target.depth + 1 and goal[target.depth..].starts_with(box.letter) {
      target = box
    }
  }

  target
}
