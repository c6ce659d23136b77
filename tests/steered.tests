// Where an input should take the boxes, worked out plainly and without the package's own code.
import steering { Input, Options }

// Takes each edge to `edge * scale + shift`, in fractions of the view.
pub data Move { scale: F64, shift: F64 }

pub fn Move.of(self, edge: F64) -> F64 { edge * @scale + @shift }

// The doublings that full speed would make in one step.
pub fn doublings_in(time: Duration, options: Options) -> F64 {
  if time < 0s {
    0.0
  } else {
    options.speed * min(time, options.longest_step).float_seconds()
  }
}

// Boxes grow around the place where a line from the crosshair along the heading meets the right
// side of the view.
pub fn steered(input: Input, rest_radius: F64, doublings: F64) -> Move {
  (forward, down) = match input {
    :pointer(x, y) => pointing(x.clamp(0.0, 1.0) - 0.5, y.clamp(0.0, 1.0) - 0.5, rest_radius)
    :axis(position) => along_axis(position)
    :absent => (0.0, 0.0)
  }

  if forward.abs() < 1e-12 {
    return Move { scale: 1.0, shift: -down / 2.0 * doublings * (2.0).ln() }
  }

  center = 0.5 + 0.5 * down / forward
  scale = (2.0).pow(doublings * forward)
  Move { scale, shift: center - center * scale }
}

fn pointing(right: F64, below: F64, rest_radius: F64) -> (F64, F64) {
  distance = (right * right + below * below).sqrt()
  strength = if rest_radius == 0.0 { 1.0 } else { ramp(distance, rest_radius, 2.0 * rest_radius) }
  (2.0 * right * strength, 2.0 * below * strength)
}

// The axis's lower half mirrors its upper half.
fn along_axis(position: F64) -> (F64, F64) {
  from_end = min(position, 1.0 - position)
  forward = ramp(from_end, 0.15, 0.3) * 2.0 - ramp(from_end, 0.05, 0.1)
  sideways = ramp(from_end, 0.15, 0.225) - ramp(from_end, 0.3, 0.5)
  (forward, if position < 0.5 { -sideways } else { sideways })
}

// Rises evenly from 0 to 1.
fn ramp(value: F64, from: F64, to: F64) -> F64 { ((value - from) / (to - from)).clamp(0.0, 1.0) }
