import steering { Input }
import ./watcher { Model, Watcher }

type Tenths = Int where 0 <= it <= 10
type Control = pointer(Tenths, Tenths) | forward(Tenths) | axis(Tenths) | absent
type StepCount = Int where 1 <= it <= 12
type Journey = List<(Control, StepCount)> where it.size <= 16

fn input_of(control: Control) -> Input {
  match control {
    :pointer(x, y) => :pointer(F64(x) / 10.0, F64(y) / 10.0)
    :forward(y) => :pointer(1.0, F64(y) / 10.0)
    :axis(position) => :axis(0.05 + F64(position) * 0.08)
    :absent => :absent
  }
}

test "the rules hold wherever the writer goes, and there's always a way back" (
  model: Model,
  journey: Journey,
) {
  var watcher = Watcher(model), steps = 0
  for (control, count) in journey {
    for _ in 0..count { watcher.step(input_of(control)) }
    steps += count
  }

  // Going straight back at full speed undoes any zoom in as many steps.
  for _ in 0..=steps { watcher.step(:pointer(0.0, 0.5)) }
  expect watcher.text == "" and watcher.boxes[0].box.left == 0.5
}
