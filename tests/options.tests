// Each option has the default and the range that README.md gives, and is followed across that
// range. turn_wait.tests and even_share.tests show what those two options do.
import steering {
  EvenShare, Frame, Input, LongestStep, OpenHeight, Options, RestRadius, Speed, TurnWait, Writer,
}
import ./helpers { Session, even }

fn new_session(options: Options) -> Session {
  Session(Writer(["a", "b"], options), :fixed(even(2)), 100ms)
}

// The frame after one step from the start. The options are given either way that a caller can.
fn first_move(options: Options, input: Input, time: Duration) -> Frame {
  is_set_later = each(false, true)
  var session = new_session(if is_set_later { Options {} } else { options })
  if is_set_later { session.writer.options = options }
  session.step(input, time)
  session.frame
}

// Whether the boxes have doubled this many times. It can tell up to two, from the first letter's
// box, which starts at half the view's height.
fn has_doubled(frame: Frame, times: F64) -> Bool {
  box = frame.boxes.first_where(box => box.depth == 1) else panic("the root is open")
  ((4.0 * (1.0 - box.left)).log2() - times).abs() < 1e-9
}

test "the defaults are those in the README" {
  expect Options {} == Options {
    speed: 2.0,
    rest_radius: 0.04,
    open_height: 0.1,
    longest_step: 100ms,
    turn_wait: 400ms,
    even_share: 0.05,
  }
}

test "a speed is from 0 to 20" {
  expect Speed.of(each(0.0, 20.0)) is not none
  expect Speed.of(each(-0.01, 20.01, F64.nan())) is none
}

test "a rest radius is from 0 to 0.25" {
  expect RestRadius.of(each(0.0, 0.25)) is not none
  expect RestRadius.of(each(-0.01, 0.26, F64.nan())) is none
}

test "an open height is from 0.001 to 1" {
  expect OpenHeight.of(each(0.001, 1.0)) is not none
  expect OpenHeight.of(each(0.0009, 1.01, F64.nan())) is none
}

test "a longest step is more than 0, and at most 500ms" {
  expect LongestStep.of(each(1us, 500ms)) is not none
  expect LongestStep.of(each(0s, 501ms)) is none
}

test "a turn wait is from 0 to 2s" {
  expect TurnWait.of(each(0s, 2s)) is not none
  expect TurnWait.of(each(-1us, 2s + 1us)) is none
}

test "an even share is from 0 to 1" {
  expect EvenShare.of(each(0.0, 1.0)) is not none
  expect EvenShare.of(each(-0.01, 1.01, F64.nan())) is none
}

test "the speed is the number of doublings in a second, however slow" {
  speed = each(0.0, 0.001, 0.25, 0.9, 2.0, 20.0)
  input = each(Input.pointer(1.0, 0.5), Input.axis(0.5))
  expect has_doubled(first_move(Options { speed }, input, 50ms), speed / 20.0)
}

test "a pointer rests within the rest radius, and is at full strength from twice as far" {
  rest_radius = each(0.001, 0.02, 0.04, 0.1, 0.25)
  (distance, strength) = each((0.99, 0.0), (1.5, 0.5), (2.0, 1.0))
  right = distance * rest_radius
  frame = first_move(Options { rest_radius }, :pointer(0.5 + right, 0.5), 100ms)
  expect has_doubled(frame, 0.2 * 2.0 * right * strength)
}

test "with no rest radius, the least move from the crosshair counts" {
  expect has_doubled(first_move(Options { rest_radius: 0.0 }, :pointer(0.5001, 0.5), 100ms), 4e-5)
}

test "a tremor in any direction within a wide rest radius moves nothing" {
  var session = new_session(Options { rest_radius: 0.25 })
  _ = session.hold(:pointer(1.0, 0.4), 9)
  session.step(:absent)

  still = session.frame
  for tick in 11..50 {
    session.step(:pointer(0.5 + 0.249 * F64(tick).cos(), 0.5 + 0.249 * F64(tick).sin()))
    expect session.frame == still
  }
}

test "a step counts for its own time or the longest step, whichever is less" {
  longest_step = each(1ms, 20ms, 100ms, 500ms)
  time = each(250us, 16ms, 99ms, 300ms, 1h)
  frame = first_move(Options { longest_step }, :pointer(1.0, 0.5), time)
  expect has_doubled(frame, 2.0 * min(time, longest_step).float_seconds())
}

// The boxes at depth n are 2^-n of the view.
test "a box opens once it's as tall as the open height, and not before" {
  (open_height, deepest) =
    each((1.0, 1), (0.501, 1), (0.5, 2), (0.126, 3), (0.125, 4), (0.1, 4), (0.01, 7), (0.001, 10))

  frame = first_move(Options { open_height }, :absent, 0s)
  expect frame.boxes.size == (2 << deepest) - 1
}
