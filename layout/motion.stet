// How one step's steering moves everything in the view.
import big { Integer }
import ../controls { Heading }
import ./span { Span, view_height }

// The most that a single step may zoom, which keeps its scale within an Int.
pub const most_doublings = 10.0

const scale_bits = 48
const middle = view_height / 2

// A zoom around the middle of the view by `scale / 2^scale_bits`, and then a shift downward.
pub type Motion { scale: Int, shift: Int, pub readonly makes_boxes_grow: Bool }

// The motion of keeping to a heading for as long as full speed takes to double the boxes' size
// `doublings` times.
//
// A point z half views below the crosshair moves at a rate of `forward * z - down`. This is the
// exact solution of that, so that the path doesn't depend on the frame rate.
pub fn Motion.new(heading: Heading, doublings: F64) -> Motion {
  require 0.0 <= doublings <= most_doublings
  claim if result.makes_boxes_grow { heading.forward > 0.0 and doublings > 0.0 }

  time = doublings * (2.0).ln()
  growth = heading.forward * time
  travel = if growth == 0.0 { time } else { time * (growth.expm1() / growth) }
  scale = whole(growth.exp() * F64(1 << scale_bits))

  Motion {
    scale,
    shift: whole(-heading.down * travel * F64(middle)),

    // The scale leaves out a heading that's only a rounding error from sliding or resting. The rest
    // follows from it, but a proof can't see that through `exp`.
    makes_boxes_grow: scale > 1 << scale_bits and heading.forward > 0.0 and doublings > 0.0,
  }
}

fn whole(number: F64) -> Int {
  number.round().to_int() else panic("a step's motion is bounded")
}

pub fn Motion.apply(self, span: Span) -> Span {
  Span { top: @move_edge(span.top), bottom: @move_edge(span.bottom) }
}

fn Motion.move_edge(self, edge: Integer) -> Integer {
  edge.sub_int(middle).mul_int(@scale).shr(scale_bits).add_int(middle + @shift)
}
