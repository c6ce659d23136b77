// How much of each step's time is steered for.
//
// An axis can't jump, so it crosses a turning stretch whenever it stops or starts again. It only
// steers there once its stay has outlasted the turn wait.
import ./controls { Input }

// The parts of an axis that slide and back out, which lie between heading in and stopping.
type Stretch = upper | lower

// A tracker may drop frames for this long. After that, the writer has probably looked away, and has
// to cross a turning stretch to come back.
const longest_dropout = 1.5s

// How things stand after the latest step that succeeded.
pub type Timing {
  last_time: Duration? = none,                // When it was taken.
  pub readonly steering_time: Duration = 0s,  // How long it moved the boxes for.
  stretch: Stretch? = none,                   // The turning stretch that the axis is in, if any.
  stay: Duration = 0s,                        // How long it has been there.

  // While the input is absent, the time of the last step before it went.
  absent_since: Duration? = none,
} where steering_time >= 0s and stay >= 0s

pub const before_any_step = Timing {}

// The timing once a step has been taken with this input.
pub fn Timing.after(
  self,
  input: Input,
  now: Duration,
  longest_step: Duration,
  turn_wait: Duration,
) -> Timing {
  require longest_step >= 0s
  spec counted = @elapsed(now, longest_step)

  // The next step counts its time from this one, even if this one moved nothing.
  claim result.last_time == now

  // A stay is no longer than the steps that have been turning since the last that wasn't.
  claim if input is :absent {
    result.stay == @stay and result.stretch == @stretch
  } else {
    result.stay <= if is_turning(input) { @stay + counted } else { 0s }
  }

  // An absence counts from the step before it, however many it has, and a long one ends the stay.
  claim result.absent_since == if input is :absent { @absent_since else @last_time } else { none }
  claim if @is_back_from_a_long_absence(input, now) { result.stay <= counted }

  // Time that was spent waiting is never made up.
  claim result.steering_time <= counted

  // Rule 7: the wait holds an axis that's crossing.
  claim if is_turning(input) and @stay + counted <= turn_wait { result.steering_time == 0s }
  claim if is_turning(input) and @is_back_from_a_long_absence(input, now) and counted <= turn_wait {
    result.steering_time == 0s
  }

  // It holds nothing else that has a position.
  claim if input is not :absent and (not is_turning(input) or turn_wait == 0s) {
    result.steering_time == counted
  }

  // Whether an absence ends the stay isn't known until the input is back.
  if input is :absent {
    absent_since = @absent_since else @last_time
    return Timing { last_time: now, stretch: @stretch, stay: @stay, absent_since }
  }

  elapsed = @elapsed(now, longest_step)
  stretch = stretch_of(input) else return Timing { last_time: now, steering_time: elapsed }
  was_long_absent = @absent_since is some(since) and now - since > longest_dropout
  stay = if @stretch == stretch and not was_long_absent { @stay + elapsed } else { elapsed }
  Timing { last_time: now, steering_time: (stay - turn_wait).clamp(0s, elapsed), stretch, stay }
}

// The time that a step counts.
fn Timing.elapsed(self, now: Duration, longest_step: Duration) -> Duration {
  require longest_step >= 0s
  claim 0s <= result <= longest_step
  claim result <= if @last_time is some(last) and last < now { now - last } else { 0s }

  (now - (@last_time else now)).clamp(0s, longest_step)
}

// These are controls.stet's `axis_path` from a distance of 0.4 to 0.9. They're given as positions,
// since a distance is rounded, which would put 0.95 inside a stretch.
fn stretch_of(input: Input) -> Stretch? {
  match input {
    :axis(position) if 0.05 < position < 0.3 => :upper
    :axis(position) if 0.7 < position < 0.95 => :lower
    :axis(_) | :pointer(_, _) | :absent => none
  }
}

// Whether the input is an axis that's between heading in and stopping.
spec fn is_turning(input: Input) -> Bool {
  input is :axis(position) and 0.05 < position < 0.95 and not (0.3 <= position <= 0.7)
}

// Whether this step has a position, follows absent ones, and comes more than 1.5s after the step
// before those.
spec fn Timing.is_back_from_a_long_absence(self, input: Input, now: Duration) -> Bool {
  input is not :absent
    and @absent_since is some(since)
    and now.micros() - since.micros() > 1_500_000
}
