import ./helpers { span_at, usual_share }

test "a box is written once it's under the crosshair and as tall as the view" {
  expect is_written(span_at(0.25, 1.25))
  expect not is_written(span_at(0.25, 1.24))
  expect not is_written(span_at(0.51, 1e40))
}

test "of two boxes that meet on the crosshair, only the lower is written" {
  expect not is_written(span_at(-1e40, 0.5))
  expect is_written(span_at(0.5, 1e40))
}

test "a box fills the view once it reaches all four sides" {
  expect is_filled_by(span_at(0.0, 2.0)) and is_filled_by(span_at(-1e40, 1.0))
  expect not is_filled_by(span_at(-0.4, 1.5)) and not is_filled_by(span_at(0.01, 9.0))
}

test "a box that only touches the view isn't visible" {
  quarters = Shares([1.0, 1.0, 1.0, 1.0], usual_share)
  expect visible_letters(span_at(0.0, 1.0), quarters) == (0, 4)
  expect visible_letters(span_at(-1.0, 3.0), quarters) == (1, 2)
  expect visible_letters(span_at(-0.99, 3.01), quarters) == (0, 2)
  expect visible_letters(span_at(-1e40, 0.1), quarters) == (3, 4)
}

test "an outline is cut off at the view's sides" {
  expect outline(span_at(0.25, 0.75)) == Outline { top: 0.25, bottom: 0.75, left: 0.75 }
  expect outline(span_at(-0.5, 0.5)) == Outline { top: 0.0, bottom: 0.5, left: 0.5 }
  expect outline(span_at(-1e40, 1e40)) == Outline { top: 0.0, bottom: 1.0, left: 0.0 }
}
