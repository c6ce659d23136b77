import ./helpers { usual_share }

fn span(top: Int, bottom: Int) -> Span {
  Span { top: Integer.from_int(top), bottom: Integer.from_int(bottom) }
}

test "children divide their parent in order, and rounding leaves no gap" {
  thirds = Shares([1.0, 1.0, 1.0], usual_share)
  children = List.filled_by(3, letter => span(-50, 50).child(thirds, letter))
  expect children == [span(-50, -17), span(-17, 16), span(16, 50)]
}

test "a parent is found from its child" {
  expect span(0, 25).parent(Shares([1.0, 1.0, 1.0, 1.0], usual_share), 1) == span(-25, 75)
}

test "going out 500 levels and back in ends in the very same place" (weights: [u16; 3], top: i32) {
  shares = Shares(weights.map(weight => F64(weight)), usual_share)
  start = span(top, top + view_height)
  var current = start
  for level in 0..500 { current = current.parent(shares, level % 3) }
  expect current.height().to_i128() is none
  for level in reverse 0..500 { current = current.child(shares, level % 3) }
  expect current == start
}
