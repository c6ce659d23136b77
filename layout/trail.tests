import ./helpers { span_at, usual_share }
import ./scene { lay_out }
import ./shares { Shares }

const letters = ["a", "b", "c", "é"].map(text => Letter { text })

// Moves the anchor, in a world where every box is cut in quarters.
fn Trail.move_to(edit self, top: F64, bottom: F64) {
  Start { outermost, text, known } = @start_at(span_at(top, bottom))
  laid_out = lay_out(
    outermost,
    text,
    known,
    letters,
    view_height,
    _ => Shares([1.0, 1.0, 1.0, 1.0], usual_share),
  )
  @settle(laid_out)
}

test "a child becomes the anchor once it fills the view" {
  var trail = Trail(letters)
  trail.move_to(-2.0, 5.0)
  expect trail.text == "" and trail.levels.is_empty()
  trail.move_to(-2.5, 5.5)
  expect trail.text == "b" and trail.anchor.span == span_at(-0.5, 1.5)
}

test "one move can go in or out by several levels" {
  var trail = Trail(letters)
  trail.move_to(-104.0, 24.0)
  expect trail.text == "éba" and trail.anchor.span == span_at(0.0, 2.0)
  trail.move_to(0.0, 0.125)
  expect trail.text == "é" and trail.anchor.span == span_at(-0.5, 1.5)
}

test "sliding off the anchor backs out to the box that holds both neighbors" {
  var trail = Trail(letters)
  trail.move_to(-32.0, 96.0)
  expect trail.text == "baa"
  trail.move_to(0.25, 2.25)
  expect trail.text == "" and trail.anchor.span == span_at(-31.75, 96.25)
  trail.move_to(-31.0, 97.0)
  expect trail.text == "aéé" and trail.anchor.span == span_at(-1.0, 1.0)
}

test "a run at the root's edge is held in view from inside, and others are backed out of" {
  var trail = Trail(letters)
  trail.move_to(0.0, 128.0)
  expect trail.text == "aaa"
  held = trail.start_at(span_at(0.25, 2.25)).outermost
  expect held.depth == 3 and held.span == span_at(0.0, 2.0)

  // The top of "ééé" isn't the root's, though its bottom is.
  trail.move_to(-127.0, -125.0)
  expect trail.text == "ééé"
  expect trail.start_at(span_at(-1.25, 0.75)).outermost.depth == 3
  expect trail.start_at(span_at(0.25, 2.25)).outermost.depth == 2
}

test "the view can't leave the root" {
  expect held_in_view(span_at(0.3, 0.8)) == span_at(0.0, 1.0)
  expect held_in_view(span_at(0.5, 3.5)) == span_at(0.0, 3.0)
  expect held_in_view(span_at(-9.0, -6.0)) == span_at(-2.0, 1.0)
}
