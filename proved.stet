// The claims of a function that takes a closure are checked for the closures that it's given. So
// this gives `step` one that may return any weights at all, or fail.
import ./steering { Frame, Input, Writer }

pub data NoWeights {}

pub fn step_with_table(
  edit writer: Writer,
  input: Input,
  now: Duration,
  table: Map<Text, List<F64>>,
) -> Frame {
  claim if fails { identical(writer, old writer) }

  writer.step(input, now, text => table.get(text) else fail NoWeights {})
}

// Weights that change each time they're asked for, as a model that learns may give. Whatever a
// caller's function returns during one step, and wherever it fails, some list of answers is the
// same.
pub fn step_with_answers(
  edit writer: Writer,
  input: Input,
  now: Duration,
  take answers: List<List<F64>>,
) -> Frame {
  claim if fails { identical(writer, old writer) }

  writer.step(input, now, _ => answers.pop() else fail NoWeights {})
}

// A step that refused everything would keep the other claims.
pub fn step_with_weights(
  edit writer: Writer,
  input: Input,
  now: Duration,
  weights: [F64],
) -> Frame {
  claim if has_finite_position(input)
      and weights.size == (old writer).letter_count()
      and weights.all(weight => weight.is_finite() and weight >= 0.0) {
    succeeds
  }

  // The step has its own test of the input, which this one implies.
  prove if has_finite_position(input) { input.is_finite() }
  writer.step(input, now, _ => {
    answer: List<F64> = weights

    // The step checks this copy, and the claim is about the original.
    prove identical(answer[..], weights)
    answer
  })
}

// This isn't the step's own test of its input, so that a slip there can't excuse a refusal.
spec fn has_finite_position(input: Input) -> Bool {
  match input {
    :pointer(x, y) => x.abs() < F64.infinity() and y.abs() < F64.infinity()
    :axis(position) => position.abs() < F64.infinity()
    :absent => true
  }
}
