// Where a box lies along the view's vertical axis.
//
// Edges are whole numbers of any size, so nothing here overflows, and neighbors meet exactly. They
// usually fit in a word or two. But while the view stays on the line between two boxes, as it does
// in "baaaaa…", the box that holds them both keeps growing, and would outgrow any fixed width.
part specs/span_lemmas

import big { Integer }
import ./shares { Shares, whole_box }

// The view runs from 0 at its top to this at its bottom. An F64 holds any point in it exactly.
pub const view_height = 1 << 48

pub data Span { top: Integer, bottom: Integer }

pub fn Span.of_view() -> Span {
  claim result.top.value() == 0 and result.bottom.value() == view_height

  Span { top: Integer.from_int(0), bottom: Integer.from_int(view_height) }
}

pub fn Span.height(self) -> Integer {
  claim result.value() == @length()

  @bottom.sub(@top)
}

// The height, for claims.
pub spec fn Span.length(self) -> Int { @bottom.value() - @top.value() }

// Where one of the cuts in `shares` falls in this span.
pub fn Span.edge(self, shares: Shares, cut: Int) -> Integer {
  claim result.value() == @top.value() + offset(@length(), cut, shares.total())

  @top.add(floor_div(@height().mul_int(cut), shares.total()))
}

pub spec fn offset(length: Int, cut: Int, total: Int) -> Int {
  require total > 0

  (length * cut).floor_div(total)
}

// A span as claims see it.
pub spec data Extent { top: Int, bottom: Int }

pub spec fn Span.extent(self) -> Extent { Extent { top: @top.value(), bottom: @bottom.value() } }

// Where a letter's box begins. For the number of letters, it's where the last one ends.
pub spec fn Extent.cut(self, shares: Shares, letter: Int) -> Int {
  opaque

  require 0 <= letter <= shares.count()

  @top + offset(@bottom - @top, shares.cuts[letter], shares.total())
}

pub spec fn Extent.child(self, shares: Shares, letter: Int) -> Extent {
  require 0 <= letter < shares.count()

  Extent { top: @cut(shares, letter), bottom: @cut(shares, letter + 1) }
}

// The span of a letter's box inside this one.
pub fn Span.child(self, shares: Shares, letter: Int) -> Span {
  require 0 <= letter < shares.count()
  claim result.extent() == @extent().child(shares, letter)

  Span { top: @edge(shares, shares.cuts[letter]), bottom: @edge(shares, shares.cuts[letter + 1]) }
}

// The span of the box that has this one as a letter's child.
pub fn Span.parent(self, shares: Shares, letter: Int) -> Span {
  require 0 <= letter < shares.count()

  // Backing out doesn't move the box that's left, by even one unit.
  claim result.extent().child(shares, letter) == @extent()

  // The ideal height is seldom whole. Rounded down, it may leave the child one unit short, and
  // then rounding it up gives a child that's just right.
  height = floor_div(@height().mul_int(shares.total()), shares.part(letter))
  spec (from, to) = (shares.cuts[letter], shares.cuts[letter + 1])
  proof one_height_fits(@length(), height.value(), from, to, shares.total())

  shorter = around(@top, height, shares, letter)
  if shorter.child(shares, letter).bottom.compare(@bottom) == 0 { return shorter }
  around(@top, height.add_int(1), shares, letter)
}

// The span of the given height in which a letter's box begins at `child_top`.
fn around(child_top: Integer, height: Integer, shares: Shares, letter: Int) -> Span {
  require 0 <= letter < shares.count()
  claim result.length() == height.value()
  claim result.top.value() + offset(height.value(), shares.cuts[letter], shares.total())
    == child_top.value()

  top = child_top.sub(floor_div(height.mul_int(shares.cuts[letter]), shares.total()))
  bottom = top.add(height)
  Span { top, bottom }
}

fn floor_div(dividend: Integer, divisor: Int) -> Integer {
  require divisor > 0
  claim result.value() == dividend.value().floor_div(divisor)

  division = dividend.div_rem_floor(Integer.from_int(divisor)) else panic("the divisor is positive")
  take division.quotient
}

// Rule 1: the cuts run from a box's top to its bottom, and never go back up. Each child runs from
// one cut to the next, so together they fill the box.
pub proof fn cuts_are_in_order(box: Extent, shares: Shares) {
  require box.top <= box.bottom

  claim box.cut(shares, 0) == box.top and box.cut(shares, shares.count()) == box.bottom
  claim every i in 0..=shares.count() {
    every j in i..=shares.count() { box.cut(shares, i) <= box.cut(shares, j) }
  } by {
    later_cut_is_lower(box, shares, i, j)
  }
}

// Rule 2: to within the one unit that rounding may take, every child has its part of the even
// share, and at least a millionth of an equal part. README.md promises this, so it stays though no
// other proof uses it.
pub proof fn every_child_has_room(span: Span, shares: Shares, letter: Int, even_share: Int) {
  require 0 <= letter < shares.count(), span.length() >= 0, shares.gives_each_letter(even_share)

  spec room = (span.child(shares, letter).length() + 1) * shares.count()
  claim room * whole_box > span.length() * even_share
  claim room * 1_000_000 > span.length()

  spec (from, to, total) = (shares.cuts[letter], shares.cuts[letter + 1], shares.total())

  // Both bounds hold of the shares, and rounding costs each the same one unit.
  room_survives_rounding(span.length(), from, to, total, even_share, whole_box * shares.count())
  room_survives_rounding(span.length(), from, to, total, 1, 1_000_000 * shares.count())
}
