// Turns what the writer is doing with a pointer or an axis into a direction to steer in.
//
// An input "heads in" when it points more into the boxes than along them. That's one of the two
// things that it takes to finish a message, and the other is that the step makes the boxes grow.

// Positions are fractions of the view, or of the axis. One outside 0 to 1 counts as the nearest
// edge, since a pointer may well overshoot.
pub type Input =
  | pointer(x: F64, y: F64)  // From the top left. Right of the middle goes in, and left backs out.
  | axis(F64)                // From the top. The middle goes straight in, and both ends stop.
  | absent                   // The pointer has left or isn't tracked, or the writer has paused.

// Both are from -1 to 1. Going forward closes in on the point that is `down / forward` half views
// below the crosshair.
pub data Heading { forward: F64, down: F64 }

pub const at_rest = Heading { forward: 0.0, down: 0.0 }

internal fn Input.is_finite(self) -> Bool {
  match self {
    :pointer(x, y) => x.is_finite() and y.is_finite()
    :axis(position) => position.is_finite()
    :absent => true
  }
}

internal fn Input.heading(self, rest_radius: F64) -> Heading {
  require @is_finite(), rest_radius >= 0.0

  // Any other input only slides, backs out or stops.
  claim if result.forward > 0.0 {
    match self {
      :pointer(x, _) => x > 0.5
      :axis(position) => 0.225 < position < 0.775
      :absent => false
    }
  }

  match self {
    :pointer(x, y) => pointer_heading(from_middle(x), from_middle(y), 2.0 * rest_radius)
    :axis(position) => axis_heading(from_middle(position))
    :absent => at_rest
  }
}

// Some inputs that don't head in make the boxes grow too, but they mostly slide.
internal fn Input.heads_in(self) -> Bool {
  require @is_finite()
  claim if heads_in_within(self, -tie_slack) { result }
  claim if result { heads_in_within(self, tie_slack) }

  match self {
    :pointer(x, y) => is_between_the_diagonals(x.clamp(0.0, 1.0), y.clamp(0.0, 1.0))
    :axis(position) => 0.3 <= position <= 0.7
    :absent => false
  }
}

// Measuring from the crosshair would round some ties, such as (0.7, 0.3), to the outside.
fn is_between_the_diagonals(x: F64, y: F64) -> Bool { y <= x and x + y >= 1.0 }

// Whether a pointer is at least as far right of the crosshair as it's above or below it, give or
// take `slack`, or an axis is between the turning stretches.
pub spec fn heads_in_within(input: Input, slack: F64) -> Bool {
  match input {
    :pointer(x, y) => x.clamp(0.0, 1.0) - 0.5 + slack >= (y.clamp(0.0, 1.0) - 0.5).abs()
    :axis(position) => 0.3 <= position <= 0.7
    :absent => false
  }
}

// The claims leave it open whether a pointer that's this near to a tie heads in.
pub const tie_slack = 1e-15

fn from_middle(position: F64) -> F64 {
  claim if result > 0.0 { position > 0.5 }
  claim if result > -0.55 { position > 0.225 }
  claim if result < 0.55 { position < 0.775 }

  doubled = 2.0 * position.clamp(0.0, 1.0)

  // Rounding keeps numbers in order, so none is carried past the boundary.
  prove if doubled <= 0.45 { doubled - 1.0 <= 0.45 - 1.0 }
  doubled - 1.0
}

// Movement fades in between one rest radius and two, so that a tremor at the rim does little.
fn pointer_heading(right: F64, down: F64, rest_radius: F64) -> Heading {
  require rest_radius >= 0.0
  claim if result.forward > 0.0 { right > 0.0 }

  distance = right.hypot(down)
  if distance <= rest_radius { return at_rest }

  strength = if distance < 2.0 * rest_radius { distance / rest_radius - 1.0 } else { 1.0 }
  prove not (strength < 0.0)
  Heading { forward: right * strength, down: down * strength }
}

data Waypoint { distance: F64, forward: F64, sideways: F64 }

// One axis has to steer, reverse and stop, so it turns further the further it is from its middle.
// Stopping is at the ends, as they're the easiest places to reach and to stay in.
const axis_path = [
  Waypoint { distance: 0.0, forward: 1.0, sideways: 0.0 },
  Waypoint { distance: 0.4, forward: 1.0, sideways: 1.0 },
  Waypoint { distance: 0.55, forward: 0.0, sideways: 1.0 },
  Waypoint { distance: 0.7, forward: -1.0, sideways: 0.0 },
  Waypoint { distance: 0.8, forward: -1.0, sideways: 0.0 },
  Waypoint { distance: 0.9, forward: 0.0, sideways: 0.0 },
]

fn axis_heading(down: F64) -> Heading {
  claim if result.forward > 0.0 { down.abs() < 0.55 }

  distance = down.abs()
  next = axis_path.find_where(waypoint => waypoint.distance > distance) else return at_rest
  (from, to) = (axis_path[next - 1], axis_path[next])
  progress = (distance - from.distance) / (to.distance - from.distance)

  Heading {
    forward: from.forward + (to.forward - from.forward) * progress,
    down: (from.sideways + (to.sideways - from.sideways) * progress).copysign(down),
  }
}
