fn heads(input: Input, forward: F64, down: F64) -> Bool {
  heading = input.heading(0.05)
  (heading.forward - forward).abs() < 1e-9 and (heading.down - down).abs() < 1e-9
}

test "a pointer heads the way that it lies from the crosshair" {
  expect heads(:pointer(1.0, 0.5), 1.0, 0.0)
  expect heads(:pointer(0.75, 0.0), 0.5, -1.0)
  expect heads(:pointer(0.0, 0.75), -1.0, 0.5)
}

test "a pointer beyond the view counts as at its edge" {
  expect heads(:pointer(1e300, -3.0), 1.0, -1.0)
}

test "a pointer rests on the crosshair, and starts gently" {
  expect heads(:pointer(0.53, 0.47), 0.0, 0.0)
  expect heads(:pointer(0.575, 0.5), 0.075, 0.0)
  expect heads(:pointer(0.6, 0.5), 0.2, 0.0)
  expect Input.pointer(0.5, 0.5).heading(0.0) == at_rest
  expect heads(:absent, 0.0, 0.0)
}

test "an axis goes forward, sideways, back and then nowhere, as it leaves its middle" {
  side = each(-1.0, 1.0)
  expect heads(:axis(0.5), 1.0, 0.0)
  expect heads(:axis(0.5 + side * 0.1), 1.0, side * 0.5)
  expect heads(:axis(0.5 + side * 0.275), 0.0, side)
  expect heads(:axis(0.5 + side * 0.375), -1.0, 0.0)
  expect heads(:axis(0.5 + side * each(0.46, 0.5, 7.0)), 0.0, 0.0)
}

test "a small move along the axis never makes a large change of heading" {
  for step in 0..1000 {
    before = Input.axis(F64(step) / 1000.0).heading(0.05)
    after = Input.axis(F64(step + 1) / 1000.0).heading(0.05)
    expect (after.forward - before.forward).hypot(after.down - before.down) < 0.021
  }
}

test "a pointer on either diagonal heads in, and one just left of it doesn't" {
  for percent in 0..=100 {
    (x, y) = (F64(max(percent, 100 - percent)) / 100.0, F64(percent) / 100.0)
    expect Input.pointer(x, y).heads_in() and not Input.pointer(x - 1e-12, y).heads_in()
  }
}

test "no input heads faster than full speed" (input: Input) {
  if not input.is_finite() { return }
  heading = input.heading(each(0.0, 0.25))
  expect heading.forward.abs() <= 1.0 and heading.down.abs() <= 1.0
}
