// Where an input should take the boxes, worked out plainly and without the package's own code.
import steering { Input, Options }

// Takes each edge to `edge * scale + shift`, in fractions of the view.
pub data Move { scale: F64, shift: F64 }

pub fn Move.of(self, edge: F64) -> F64 { edge * @scale + @shift }

// Such a move slides nothing in from above or below the view.
pub fn Move.grows_around_a_place_in_view(self) -> Bool {
  @scale > 1.0 and @of(0.0) < 1e-12 and @of(1.0) > 1.0 - 1e-12
}

// A step that was taken, how long after the last it came, and the time that it counted for.
pub data Step { input: Input, gap: Duration, time: Duration }

pub fn Step.new(input: Input, gap: Duration, options: Options) -> Step {
  Step { input, gap, time: if gap < 0s { 0s } else { min(gap, options.longest_step) } }
}

// The doublings that full speed would make in the last of these steps.
pub fn doublings_in_last(steps: [Step], options: Options) -> F64 {
  last = steps[steps.size - 1]
  var left_to_wait = 0s
  for (low, high) in [(0.05, 0.3), (0.7, 0.95)] {
    if not is_between(last.input, low, high) { continue }

    left_to_wait = options.turn_wait
    var later = steps.size - 1
    for index, step in reverse steps[..steps.size - 1] {
      if step.input is :absent { continue }
      if not is_between(step.input, low, high) or is_long_absence(steps[index + 1..=later]) {
        break
      }

      left_to_wait = max(left_to_wait - step.time, 0s)
      later = index
    }
  }

  options.speed * max(last.time - left_to_wait, 0s).float_seconds()
}

// These are the absent steps after one with a position, and then the next that has one.
fn is_long_absence(steps: [Step]) -> Bool {
  steps.size > 1 and steps.sum(step => step.gap.micros()) > (1.5s).micros()
}

fn is_between(input: Input, low: F64, high: F64) -> Bool {
  input is :axis(position) and low < position < high
}

// Boxes grow around the place where a line from the crosshair along the heading meets the right
// side of the view.
pub fn steered(input: Input, rest_radius: F64, doublings: F64) -> Move {
  (forward, down) = match input {
    :pointer(x, y) => pointing(x.clamp(0.0, 1.0) - 0.5, y.clamp(0.0, 1.0) - 0.5, rest_radius)
    :axis(position) => along_axis(position)
    :absent => (0.0, 0.0)
  }

  if forward.abs() < 1e-12 {
    return Move { scale: 1.0, shift: -down / 2.0 * doublings * (2.0).ln() }
  }

  center = 0.5 + 0.5 * down / forward
  scale = (2.0).pow(doublings * forward)
  Move { scale, shift: center - center * scale }
}

fn pointing(right: F64, below: F64, rest_radius: F64) -> (F64, F64) {
  distance = (right * right + below * below).sqrt()
  strength = if rest_radius == 0.0 { 1.0 } else { ramp(distance, rest_radius, 2.0 * rest_radius) }
  (2.0 * right * strength, 2.0 * below * strength)
}

// The axis's lower half mirrors its upper half.
fn along_axis(position: F64) -> (F64, F64) {
  from_end = min(position, 1.0 - position)
  forward = ramp(from_end, 0.15, 0.3) * 2.0 - ramp(from_end, 0.05, 0.1)
  sideways = ramp(from_end, 0.15, 0.225) - ramp(from_end, 0.3, 0.5)
  (forward, if position < 0.5 { -sideways } else { sideways })
}

// Rises evenly from 0 to 1.
fn ramp(value: F64, from: F64, to: F64) -> F64 { ((value - from) / (to - from)).clamp(0.0, 1.0) }
