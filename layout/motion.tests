import ../controls { at_rest }

// Where the view's top and bottom end up, as fractions of the view to six places.
fn moved(forward: F64, down: F64, doublings: F64, steps: Int = 1) -> List<F64> {
  motion = Motion(Heading { forward, down }, doublings / F64(steps))
  var span = Span.of_view()
  for _ in 0..steps { span = motion.apply(span) }

  [span.top, span.bottom].map(edge => {
    fraction = edge.divide_to_float(Integer.from_int(view_height)) else panic("it's near the view")
    fraction.round_to(6)
  })
}

test "going forward doubles the boxes around the point that's aimed at" {
  expect moved(1.0, 0.0, 1.0) == [-0.5, 1.5]
  expect moved(1.0, 0.5, 1.0) == [-0.75, 1.25]
}

test "going back halves the boxes" { expect moved(-1.0, 0.0, 1.0) == [0.25, 0.75] }

test "heading down slides the boxes up, at the same rate with a trace of zoom or with none" {
  expect moved(each(0.0, 1e-300, -1e-12), 1.0, 1.0) == [-0.346574, 0.653426]
}

test "the frame rate doesn't change the path" {
  expect moved(0.7, -0.3, 3.0, each(7, 60, 1000)) == moved(0.7, -0.3, 3.0)
}

test "the largest step fits" { expect moved(1.0, -1.0, most_doublings) == [0.0, 1024.0] }

test "nothing creeps while at rest, or while no time passes" (span: Span) {
  expect Motion(at_rest, most_doublings).apply(span) == span
  expect Motion(Heading { forward: 1.0, down: -1.0 }, 0.0).apply(span) == span
}
