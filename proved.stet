// The claims of a function that takes a closure are checked for the closures that it's given. So
// this gives `step` one that may return any weights at all, or fail.
import ./steering { Frame, Input, Writer }

pub data NoWeights {}

pub fn step_with_table(
  edit writer: Writer,
  input: Input,
  now: Duration,
  table: Map<Text, List<F64>>,
) -> Frame {
  claim if fails { identical(writer, old writer) }

  writer.step(input, now, text => table.get(text) else fail NoWeights {})
}
