import big { Integer }
import ./shares { whole_box }
import ./span { Span, view_height }

pub const usual_share = whole_box / 20

// A span whose edges are given as fractions of the view.
pub fn span_at(top: F64, bottom: F64) -> Span {
  Span { top: edge_at(top), bottom: edge_at(bottom) }
}

fn edge_at(fraction: F64) -> Integer {
  Integer.from_float(fraction * F64(view_height)) else panic("the edge is finite")
}
