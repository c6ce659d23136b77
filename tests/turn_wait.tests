// An axis can't jump, so it crosses a turning stretch whenever it stops or starts again.
import steering { Frame, Input, Options, Writer }

type Session {
  writer: Writer,
  weights_after: fn(Str) -> List<F64>,
  now: Duration = 0s,
  frame: Frame = Frame { boxes: [], text: "" },
}

fn Session.step(edit self, input: Input, time: Duration = 100ms) {
  @now += time
  @frame = @writer.step(input, @now, text => @weights_after(text))
}

// README.md's weights for "a", "b" and "n".
fn banana_weights(text: Str) -> List<F64> {
  if text.is_empty() { return [1.0, 8.0, 1.0] }
  if text.ends_with("a") { [1.0, 1.0, 8.0] } else { [8.0, 1.0, 1.0] }
}

fn after_writing_bana(options: Options = Options {}) -> Session {
  var session = Session { writer: Writer(["a", "b", "n"], options), weights_after: banana_weights }
  for _ in 0..=40 { session.step(:axis(0.52), 20ms) }
  expect session.frame.text == "bana"
  session
}

fn at_percent(percent: Int) -> Input { :axis(F64(percent) / 100.0) }

const to_the_stop = List.filled_by(15, index => at_percent(72 + 2 * index))

const from_the_stop =
  List.filled(10, at_percent(0)) + List.filled_by(14, index => at_percent(2 + 2 * index))

test "going to the stop, or coming back from it, moves nothing and keeps the text" {
  var session = after_writing_bana()
  before = session.frame
  frames = each(to_the_stop, from_the_stop).map(input => {
    session.step(input, 20ms)
    session.frame
  })

  expect session.frame.text == "bana"
  expect frames.all(frame => frame == before)
}

type Hundredths = Int where 0 <= it <= 100
type StepCount = Int where 0 <= it <= 8
type Milliseconds = Int where 0 <= it <= 100
type Side = upper | lower

// How far into a stretch the axis is, in hundredths, or none if the tracker dropped the frame.
type Inset = Int where 1 <= it <= 24
type Samples = List<(Inset?, Milliseconds)> where it.size <= 12

// The writer steers or stops anywhere outside a stretch, and then sweeps through that stretch.
data Crossing { from: Hundredths, count: StepCount, side: Side, samples: Samples }
type Crossings = List<Crossing> where it.size <= 6

test "crossing a turning stretch within the wait moves no box and changes no letter" (
  crossings: Crossings,
) {
  var session = after_writing_bana()
  for crossing in crossings {
    start = if crossing.side == :upper { 5 } else { 70 }
    from = if start < crossing.from < start + 25 { start } else { crossing.from }
    for _ in 0..=crossing.count { session.step(at_percent(from)) }

    before = session.frame
    var time_left = 400ms
    for (inset, milliseconds) in crossing.samples {
      time = min(1ms * milliseconds, time_left)
      time_left -= time
      session.step(inset.map(percent => at_percent(start + percent)) else :absent, time)
      expect session.frame == before
    }
  }
}
