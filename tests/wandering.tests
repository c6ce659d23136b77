import steering { Input }
import ./watcher { Model, Watcher }

type Tenths = Int where 0 <= it <= 10
type Hundredths = Int where 0 <= it <= 100
type Control = pointer(Tenths, Tenths) | forward(Tenths) | axis(Hundredths) | absent
type StepCount = Int where 1 <= it <= 12
type Journey = List<(Control, StepCount)> where it.size <= 16

fn input_of(control: Control) -> Input {
  match control {
    :pointer(x, y) => :pointer(F64(x) / 10.0, F64(y) / 10.0)
    :forward(y) => :pointer(1.0, F64(y) / 10.0)
    :axis(position) => :axis(F64(position) / 100.0)
    :absent => :absent
  }
}

test "the rules hold wherever the writer goes, and there's always a way back" (
  model: Model,
  journey: Journey,
) {
  var watcher = Watcher(model), steps = 0
  for (control, count) in journey {
    for _ in 0..count { watcher.step(input_of(control)) }
    steps += count
  }

  // Going straight back at full speed undoes any zoom in as many steps.
  for _ in 0..=steps { watcher.step(:pointer(0.0, 0.5)) }
  expect watcher.text == "" and watcher.boxes[0].box.left == 0.5
}

test "every position of the axis moves the boxes exactly as it should" {
  var start = Watcher(:by_text)
  for _ in 0..10 { start.step(:pointer(1.0, 0.45)) }
  for position in -5..=205 {
    var watcher = copy start
    watcher.step(:axis(F64(position) / 200.0))
  }
}

test "the view is held at the root's top and bottom, and leaves them as soon as it's steered away" {
  var watcher = Watcher(each(Model.all))
  (wall, away) = each((0.0, 0.8), (1.0, 0.2))
  for _ in 0..each(1, 8) { watcher.step(:pointer(1.0, 0.5)) }
  for x in [0.5, 0.7, 0.5, 0.3] {
    for _ in 0..30 { watcher.step(:pointer(x, wall)) }
    watcher.step(:pointer(x, away))
  }
}
