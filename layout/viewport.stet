// What a box's span means for someone who's looking at the view.
//
// Every box reaches the view's right side, and the taller it is, the further left it reaches. One
// that's as tall as the view reaches the crosshair in the middle, and one twice as tall reaches the
// left side.
import big { Integer }
import ./shares { Shares }
import ./span { Span, view_height }

const crosshair = view_height / 2
const full_width = 2 * view_height

fn at_most(edge: Integer, limit: Int) -> Bool {
  claim result == (edge.value() <= limit)

  if edge.to_int() is some(small) { small <= limit } else { edge.negative }
}

fn at_least(edge: Integer, limit: Int) -> Bool {
  claim result == (edge.value() >= limit)

  if edge.to_int() is some(small) { small >= limit } else { not edge.negative }
}

pub fn is_as_tall_as(span: Span, height: Int) -> Bool {
  claim result == (span.length() >= height)

  at_least(span.height(), height)
}

// Whether the box is under the crosshair, so that its letter is part of the text.
pub fn is_written(span: Span) -> Bool {
  claim result
    == (span.top.value() <= crosshair < span.bottom.value() and span.length() >= view_height)

  at_most(span.top, crosshair)
    and not at_most(span.bottom, crosshair)
    and is_as_tall_as(span, view_height)
}

// Whether the box fills the whole view, and so hides everything around it.
pub fn is_filled_by(span: Span) -> Bool {
  claim result == (is_covered_by(span) and span.length() >= full_width)

  at_most(span.top, 0) and at_least(span.bottom, view_height) and is_as_tall_as(span, full_width)
}

// Whether the span runs from the view's top to its bottom, or further.
pub spec fn is_covered_by(span: Span) -> Bool {
  span.top.value() <= 0 and span.bottom.value() >= view_height
}

// The letters from `first` up to `end`, whose boxes are those in this span that overlap the view.
pub fn visible_letters(span: Span, shares: Shares) -> (Int, Int) {
  first = shares.cuts[1..].partition_point(cut => at_most(span.edge(shares, cut), 0))
  end = shares.cuts[..shares.count()].partition_point(cut => {
    not at_least(span.edge(shares, cut), view_height)
  })

  (first, end)
}

// The part of a box that's in view, as fractions of the view from its top left.
pub data Outline { top: F64, bottom: F64, left: F64 }

pub fn outline(span: Span) -> Outline {
  Outline {
    top: clipped(span.top, view_height),
    bottom: clipped(span.bottom, view_height),
    left: 1.0 - clipped(span.height(), full_width),
  }
}

fn clipped(number: Integer, whole: Int) -> F64 {
  small = number.to_int() else return if number.negative { 0.0 } else { 1.0 }
  F64(small.clamp(0, whole)) / F64(whole)
}
