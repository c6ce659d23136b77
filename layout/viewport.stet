// What a box's span means for someone who's looking at the view.
//
// Every box reaches the view's right side, and the taller it is, the further left it reaches. One
// that's as tall as the view reaches the crosshair in the middle, and one twice as tall reaches the
// left side.
import big { Integer }
import ./shares { Shares }
import ./span { Extent, Span, cuts_are_in_order, view_height }

const crosshair = view_height / 2
const full_width = 2 * view_height

fn at_most(edge: Integer, limit: Int) -> Bool {
  claim result == (edge.value() <= limit)

  if edge.to_int() is some(small) { small <= limit } else { edge.negative }
}

fn at_least(edge: Integer, limit: Int) -> Bool {
  claim result == (edge.value() >= limit)

  if edge.to_int() is some(small) { small >= limit } else { not edge.negative }
}

pub fn is_as_tall_as(span: Span, height: Int) -> Bool {
  claim result == (span.length() >= height)

  at_least(span.height(), height)
}

// Whether the box is under the crosshair, so that its letter is part of the text.
pub fn is_written(span: Span) -> Bool {
  claim result == is_under_crosshair(span.extent())

  at_most(span.top, crosshair)
    and not at_most(span.bottom, crosshair)
    and is_as_tall_as(span, view_height)
}

pub spec fn is_under_crosshair(box: Extent) -> Bool {
  box.top <= crosshair < box.bottom and box.bottom - box.top >= view_height
}

pub spec fn is_visible(box: Extent) -> Bool {
  box.top <= box.bottom and box.bottom > 0 and box.top < view_height
}

// Whether the box fills the whole view, and so hides everything around it.
pub fn is_filled_by(span: Span) -> Bool {
  claim result == fills_view(span.extent())

  at_most(span.top, 0) and at_least(span.bottom, view_height) and is_as_tall_as(span, full_width)
}

pub spec fn fills_view(box: Extent) -> Bool {
  box.top <= 0 and box.bottom >= view_height and box.bottom - box.top >= full_width
}

pub type Side = top | bottom

// Where a box that's tall enough to fill the view falls short of doing so.
pub fn uncovered_side(span: Span) -> Side? {
  if not is_as_tall_as(span, full_width) { return none }
  if not at_most(span.top, 0) { return :top }
  if not at_least(span.bottom, view_height) { return :bottom }
  none
}

// Whether the span runs from the view's top to its bottom, or further.
pub spec fn is_covered_by(span: Span) -> Bool {
  span.top.value() <= 0 and span.bottom.value() >= view_height
}

// The letters from `first` up to `end`, whose boxes are those in this span that overlap the view.
pub fn visible_letters(span: Span, shares: Shares) -> (Int, Int) {
  spec box = span.extent()
  claim 0 <= result.0 and result.1 <= shares.count()
  claim if is_visible(box) { result.0 < result.1 }
  claim if is_visible(box) {
    every letter in 0..shares.count() {
      is_visible(box.child(shares, letter)) == (result.0 <= letter < result.1)
    }
  }

  claim if is_visible(box) {
    (result.0 == 0 or box.cut(shares, result.0) <= 0)
      and (result.1 == shares.count() or box.cut(shares, result.1) >= view_height)
  }

  proof if is_visible(box) { cuts_are_in_order(box, shares) }
  first = cuts_up_to(span, shares, 0) - 1
  end = cuts_up_to(span, shares, view_height - 1)
  (max(first, 0), min(end, shares.count()))
}

// How many of the span's cuts are at `limit` or above it. The search is written out, since a proof
// can't follow big integers through `partition_point`'s closure.
fn cuts_up_to(span: Span, shares: Shares, limit: Int) -> Int {
  spec box = span.extent()
  claim 0 <= result <= shares.count() + 1
  claim result == 0 or box.cut(shares, result - 1) <= limit
  claim result > shares.count() or box.cut(shares, result) > limit

  var low = 0, high = shares.cuts.size
  while low < high {
    // The cuts before `low` are at the limit or above it, and those from `high` on are below it.
    invariant low == 0 or box.cut(shares, low - 1) <= limit
    invariant high > shares.count() or box.cut(shares, high) > limit

    middle = low + (high - low) / 2
    if at_most(span.edge(shares, shares.cuts[middle]), limit) {
      low = middle + 1
    } else {
      high = middle
    }
  }

  low
}

// The part of a box that's in view, as fractions of the view from its top left.
pub data Outline { top: F64, bottom: F64, left: F64 }

pub fn outline(span: Span) -> Outline {
  claim result.top == fraction(span.top.value(), view_height)
  claim result.bottom == fraction(span.bottom.value(), view_height)
  claim (result.left <= 0.5) == (span.length() >= view_height)
  claim (result.left == 0.0) == (span.length() >= full_width)

  Outline {
    top: clipped(span.top, view_height),
    bottom: clipped(span.bottom, view_height),
    left: 1.0 - clipped(span.height(), full_width),
  }
}

fn clipped(number: Integer, whole: Int) -> F64 {
  proved require whole == view_height or whole == full_width
  claim result == fraction(number.value(), whole)

  small = number.to_int() else return if number.negative { 0.0 } else { 1.0 }
  F64(small.clamp(0, whole)) / F64(whole)
}

// No rounding moves an edge on to or off the view's sides, or across its middle.
pub spec fn fraction(number: Int, whole: Int) -> F64 {
  opaque

  require whole == view_height or whole == full_width
  claim 0.0 <= result <= 1.0
  claim (result == 0.0) == (number <= 0) and (result == 1.0) == (number >= whole)
  claim (result <= 0.5) == (number <= whole / 2) and (1.0 - result <= 0.5) == (number >= whole / 2)
  claim (1.0 - result == 0.0) == (number >= whole)

  F64(max(0, min(number, whole))) / F64(whole)
}

pub proof fn fractions_keep_their_order(upper: Int, lower: Int) {
  require upper <= lower
  claim fraction(upper, view_height) <= fraction(lower, view_height)
}
