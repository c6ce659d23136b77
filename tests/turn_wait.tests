// An axis can't jump, so it crosses a turning stretch whenever it stops or starts again.
import steering { Frame, Input, Options, Writer }
import ./helpers { Session, even }

fn after_writing_bana(options: Options = Options {}) -> Session {
  var session = Session(Writer(["a", "b", "n"], options), :banana, 100ms)
  _ = session.hold(:axis(0.52), 40, 20ms)
  expect session.frame.text == "bana"
  session
}

fn at_percent(percent: Int) -> Input { :axis(F64(percent) / 100.0) }

const to_the_stop = List.filled_by(15, index => at_percent(72 + 2 * index))

const from_the_stop =
  List.filled(10, at_percent(0)) + List.filled_by(14, index => at_percent(2 + 2 * index))

test "going to the stop, or coming back from it, moves nothing and keeps the text" {
  var session = after_writing_bana()
  before = session.frame
  frames = each(to_the_stop, from_the_stop).map(input => {
    session.step(input, 20ms)
    session.frame
  })

  expect session.frame.text == "bana"
  expect frames.all(frame => frame == before)
}

test "with no turn wait, going to the stop or coming back from it takes a letter away" {
  var session = after_writing_bana(Options { turn_wait: 0s })
  for input in each(to_the_stop, from_the_stop) { session.step(input, 20ms) }
  expect session.frame.text == "ban"
}

test "coming back across a stretch after a minute away moves nothing and keeps the text" {
  var session = Session(Writer(["a", "b", "n"]), :banana, 20ms)
  _ = session.hold(:axis(0.52), 60)
  _ = session.hold(:axis(0.875), 40)
  session.expect_still(:absent, 3000)
  for index in 0..12 { session.expect_still(at_percent(94 - 2 * index), 1) }
  expect session.frame.text == "bana"
}

type Hundredths = Int where 0 <= it <= 100
type StepCount = Int where 0 <= it <= 8
type Milliseconds = Int where 0 <= it <= 100

table Side | start: Int {
  upper    | 5
  lower    | 70
}

// How far into a stretch the axis is, in hundredths, or none if the tracker dropped the frame.
type Inset = Int where 1 <= it <= 24
type Samples = List<(Inset?, Milliseconds)> where it.size <= 12

// The writer steers or stops anywhere outside a stretch, and then sweeps through that stretch.
data Crossing { from: Hundredths, count: StepCount, side: Side, samples: Samples }
type Crossings = List<Crossing> where it.size <= 6

test "crossing a turning stretch within the wait moves no box and changes no letter" (
  crossings: Crossings,
) {
  var session = after_writing_bana()
  for crossing in crossings {
    start = crossing.side.start
    from = if start < crossing.from < start + 25 { start } else { crossing.from }
    for _ in 0..=crossing.count { session.step(at_percent(from)) }
    session.expect_still_across(crossing.side, crossing.samples)
  }
}

// The sweep is cut short to fit within the wait.
fn Session.expect_still_across(edit self, side: Side, samples: Samples) {
  var time_left = 400ms
  for (inset, milliseconds) in samples {
    time = min(1ms * milliseconds, time_left)
    time_left -= time
    @expect_still(inset.map(percent => at_percent(side.start + percent)) else :absent, 1, time)
  }
}

// The writer lingers anywhere, and is then gone for more than 1.5s, in any number of absent steps.
// The tracker may give a position that isn't finite before each.
data Absence { from: Hundredths, count: StepCount, gaps: Gaps, side: Side, samples: Samples }
type Gaps = List<(Milliseconds, Bool)> where it.size <= 20
type Absences = List<Absence> where it.size <= 6

test "wherever the writer left, crossing within the wait after a long absence moves nothing" (
  absences: Absences,
) {
  var session = after_writing_bana()
  for absence in absences {
    for _ in 0..=absence.count { session.step(at_percent(absence.from)) }

    back_at = session.now + 1.5s + 1us
    for (milliseconds, is_garbled) in absence.gaps {
      if is_garbled {
        expect session.step(:axis(F64.nan()), 0s) fails :input_not_finite
      }

      session.expect_still(:absent, 1, 1ms * milliseconds)
    }

    session.expect_still(:absent, 1, max(back_at - session.now, 0s))
    session.expect_still_across(absence.side, absence.samples)
  }
}

// The root is then four views tall, so there's room to back out.
fn after_going_in() -> Session {
  var session = Session(Writer(["a", "b"]), :fixed(even(2)), 100ms)
  _ = session.hold(:axis(0.5), 10)
  session
}

const backing_out = Input.axis(0.125)

fn Session.expect_still(edit self, input: Input, count: Int, time: Duration? = none) {
  before = @frame
  for _ in 0..count {
    @step(input, time)
    expect @frame == before
  }
}

// With even weights, the boxes at one depth are all as tall. These depths are in view throughout,
// and are less than two views tall, so a frame shows their whole height.
fn Session.expect_doublings(edit self, doublings: F64, input: Input, time: Duration? = none) {
  before = @frame
  @step(input, time)
  for depth in 2..=5 {
    expect ((height_at(@frame, depth) / height_at(before, depth)).log2() - doublings).abs() < 1e-9
  }
}

fn height_at(frame: Frame, depth: Int) -> F64 {
  box = frame.boxes.first_where(box => box.depth == depth) else panic("boxes are open that deep")
  2.0 * (1.0 - box.left)
}

test "an axis steers once it has stayed for the wait" {
  var session = after_going_in()
  session.expect_still(backing_out, 4)
  session.expect_doublings(-0.2, backing_out)
  session.expect_doublings(-0.2, backing_out)
}

test "the step that ends the wait moves for only the rest of its time" {
  var session = after_going_in()
  session.expect_still(backing_out, 6, 60ms)
  session.expect_doublings(-0.04, backing_out, 60ms)
  session.expect_doublings(-0.12, backing_out, 60ms)
}

test "the wait starts again in the other stretch" {
  var session = after_going_in()
  session.expect_still(backing_out, 3)
  session.expect_still(:axis(0.875), 4)
  session.expect_doublings(-0.2, :axis(0.875))
}

test "a stay goes on anywhere in its stretch" {
  var session = after_going_in()
  for position in [0.29, 0.06, 0.225, 0.15] { session.expect_still(:axis(position), 1) }
  session.expect_doublings(-0.2, backing_out)
  session.expect_doublings(-0.1, :axis(0.075))
}

test "a short absence neither adds to the stay nor ends it" {
  var session = after_going_in()
  session.expect_still(backing_out, 3)
  session.expect_still(:absent, 10)
  session.expect_still(backing_out, 1)
  session.expect_doublings(-0.2, backing_out)
}

fn already_backing_out() -> Session {
  var session = after_going_in()
  session.expect_a_new_wait()
  session
}

fn Session.expect_a_new_wait(edit self) {
  @expect_still(backing_out, 4)
  @expect_doublings(-0.2, backing_out)
}

test "an absence keeps the stay if the axis is back within 1.5s" {
  var session = already_backing_out()
  session.expect_still(:absent, 14)
  session.expect_doublings(-0.2, backing_out)
}

test "an absence of more than 1.5s starts the stay again" {
  var session = already_backing_out()
  session.expect_still(:absent, 14)
  session.expect_still(:absent, 1, each(1us, 100ms))
  session.expect_a_new_wait()
}

test "the longest step doesn't shorten an absence" {
  var session = already_backing_out()
  session.expect_still(:absent, 1, 5s)
  session.expect_a_new_wait()
}

test "an absence lasts until the step that comes back, however late that is" {
  var session = already_backing_out()
  session.expect_still(:absent, 1)
  session.expect_still(backing_out, 1, 5s)
  session.expect_still(backing_out, 3)
  session.expect_doublings(-0.2, backing_out)
}

test "a late step with no absent one just before it keeps the stay" {
  var session = already_backing_out()
  session.expect_still(:absent, each(0, 3))
  session.expect_doublings(-0.2, backing_out)
  session.expect_doublings(-0.2, backing_out, 5s)
}

test "short absences don't add up" {
  var session = already_backing_out()
  for _ in 0..2 {
    session.expect_still(:absent, 10)
    session.expect_doublings(-0.2, backing_out)
  }
}

test "an absence goes by the times that are given, even if the clock was set back" {
  var session = already_backing_out()
  session.expect_still(:absent, 1, -1h)
  session.expect_still(:absent, 20)
  session.expect_doublings(-0.2, backing_out)
}

test "a step that fails doesn't end an absence" {
  var session = already_backing_out()
  session.expect_still(:absent, 10)
  expect session.step(:axis(F64.nan())) fails :input_not_finite
  session.expect_still(:absent, 4)
  session.expect_a_new_wait()
}

test "steps that fail aren't an absence" {
  var session = already_backing_out()
  for _ in 0..20 {
    expect session.step(:axis(F64.nan())) fails :input_not_finite
  }

  session.expect_doublings(-0.2, backing_out)
}

test "an absent step whose weights are refused doesn't start an absence" {
  var session = already_backing_out()
  session.writer.options.open_height = 0.01
  expect session.writer.step(:absent, session.now + 1s, _ => []) fails :wrong_weight_count(2, 0)
  session.writer.options = Options {}
  session.expect_doublings(-0.2, backing_out, 5s)
}

test "a stop or a pointer ends the stay" {
  var session = after_going_in()
  input = each(backing_out, Input.axis(0.875))
  session.expect_still(input, 3)
  session.expect_still(
    each(Input.axis(each(-3.0, 0.0, 0.05, 0.95, 1.0, 3.0)), Input.pointer(0.5, 0.5)),
    1,
  )
  session.expect_still(input, 4)
  session.expect_doublings(-0.2, input)
}

test "going in starts at once, right from a stretch's edge, and ends the stay" {
  var session = after_going_in()
  (input, edge) = each((backing_out, 0.3), (Input.axis(0.875), 0.7))
  session.expect_still(input, 3)
  session.expect_doublings(0.2, :axis(edge))
  session.expect_still(input, 4)
  session.expect_doublings(-0.2, input)
}

test "a late step adds only the longest step to the stay" {
  var session = after_going_in()
  session.expect_still(backing_out, 1, 5s)
  session.expect_still(backing_out, 3)
  session.expect_doublings(-0.2, backing_out)
}

test "a step that's earlier than the last adds nothing to the stay" {
  var session = after_going_in()
  session.expect_still(backing_out, 3)
  session.expect_still(backing_out, 1, -1h)
  session.expect_still(backing_out, 1)
  session.expect_doublings(-0.2, backing_out)
}

test "the first step adds nothing to the stay" {
  var session = Session { writer: Writer(["a", "b"]), model: :fixed(even(2)), step_time: 100ms }

  // This is the part of the stretch that still goes in, since the root can't be backed out of.
  input = Input.axis(0.2625)
  session.step(input, 9h)
  session.expect_still(input, 4)
  before = session.frame
  session.step(input)
  expect session.frame != before
}

test "a position that isn't finite leaves the stay as it was" {
  var session = after_going_in()
  session.expect_still(backing_out, 3)
  bad = each(F64.nan(), F64.infinity())
  expect session.step(:axis(bad), 50ms) fails :input_not_finite
  session.expect_still(backing_out, 1, 50ms)
  session.expect_doublings(-0.2, backing_out)
}

test "a step whose weights are refused leaves the stay as it was" {
  var session = after_going_in()
  session.expect_still(backing_out, 3)

  // More boxes then open, so the step asks for weights even if it moves nothing.
  session.writer.options.open_height = 0.01
  input = each(backing_out, Input.axis(0.875), Input.axis(0.5), Input.pointer(0.5, 0.5))
  expect session.writer.step(input, session.now + 50ms, _ => []) fails :wrong_weight_count(2, 0)
  session.writer.options = Options {}

  session.expect_still(backing_out, 1)
  session.expect_doublings(-0.2, backing_out)
}

test "a wait that's shortened counts from the start of the stay" {
  var session = after_going_in()
  session.expect_still(backing_out, 2)
  session.writer.options.turn_wait = 250ms
  session.expect_doublings(-0.1, backing_out)
  session.expect_doublings(0.2, :axis(0.3))
}

test "time that was spent waiting isn't made up when the wait is taken away" {
  var session = after_going_in()
  session.expect_still(backing_out, 4)
  session.writer.options.turn_wait = 0s
  session.expect_doublings(-0.2, backing_out)
}

test "a wait that's lengthened holds an axis that was already steering" {
  var session = after_going_in()
  session.expect_still(backing_out, 4)
  session.expect_doublings(-0.2, backing_out)
  session.writer.options.turn_wait = 2s
  session.expect_still(backing_out, 15)
  session.expect_doublings(-0.2, backing_out)
}
