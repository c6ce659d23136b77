// Where the writer is among the boxes.
//
// Only one box has coordinates: the anchor, which is the innermost box that fills the view, or else
// the root. Going in hands that job to a child, and backing out hands it to a parent, so the
// coordinates stay small however long the text grows.
import ./scene { Opening, Openings, Place, Placed, Scene, spell }
import ./span { Span, offset, view_height }
import ./viewport { fills_view, is_covered_by, is_filled_by }

// A box around the anchor, and the letter by which the writer went further in.
data Level { place: Place, text_size: Size, opening: Opening, letter: Int }
  where 0 <= letter < opening.shares.count()

pub type Trail {
  levels: List<Level>,  // From the root inward.
  pub readonly anchor: Placed,
  pub readonly text: Text,  // The anchor's.
  openings: Openings,       // Of the boxes in view.
}

pub spec fn Trail.is_sound(self, letters: [Text]) -> Bool {
  @openings.is_sound(letters.size)
    and every level in @levels { level.opening.shares.count() == letters.size }
}

// All that it takes to lay out a scene.
pub data Start { outermost: Placed, text: Text, known: Openings }

pub fn Trail.new() -> Trail {
  root = Placed { place: :root, span: Span.of_view(), depth: 0, text_size: 0 }
  Trail { levels: [], anchor: root, text: "", openings: Openings {} }
}

// Where to start laying out if the anchor moves to `span`. This changes nothing, since the layout
// may yet fail.
pub fn Trail.start_at(self, take span: Span) -> Start {
  // The view never shows anything but boxes.
  claim is_covered_by(result.outermost.span)

  (depth, outer) = back_out(@levels, span)
  var outermost = Placed {
    ..@anchor,
    span: if depth == 0 { held_in_view(outer) } else { outer },
    depth,
  }

  if @levels.get(depth) is some(level) {
    outermost.place = level.place
    outermost.text_size = level.text_size
  }

  var known = @openings
  for level in @levels[depth..] { known.by_place[level.place] = level.opening }

  text: Text = @text[..outermost.text_size]
  Start { outermost, text, known }
}

// Makes a scene that was laid out from `start_at` the current one.
pub fn Trail.settle(edit self, take laid_out: Scene, letters: [Text]) {
  Scene { boxes, openings } = take laid_out
  @levels.truncate(boxes[0].depth)
  @text.truncate(boxes[0].text_size)

  anchor = find_anchor(boxes)
  for index in 0..anchor {
    (parent, child) = (boxes[index], boxes[index + 1])
    opening = openings.by_place.get(parent.place) else panic("a box that has a child is open")
    :inside(_, letter) = child.place else panic("only the first box can be the root")
    @levels.push(Level { place: parent.place, text_size: parent.text_size, opening, letter })
    spell(edit @text, child, letters)
  }

  @anchor = boxes[anchor]
  @openings = openings
}

// The boxes that fill the view come first in a scene, each inside the one before.
pub fn find_anchor(boxes: [Placed]) -> Int {
  claim result == 0 or 0 < result < boxes.size and fills_view(boxes[result].span.extent())
  claim every i in result + 1..boxes.size { not fills_view(boxes[i].span.extent()) }

  boxes.find_last_where(box => is_filled_by(box.span)) else 0
}

// Goes outward from the anchor until a box fills the view or is the root, and returns its depth
// and its span.
fn back_out(levels: [Level], anchor: Span) -> (Size, Span) {
  claim result.0 <= levels.size
  claim result.0 == 0 or is_covered_by(result.1)

  // However many levels that takes, the anchor stays exactly where it is.
  claim leads_to(result.1.top.value(), result.1.length(), levels[result.0..], anchor)

  var depth = levels.size, span = anchor
  while depth > 0 and not is_filled_by(span) {
    depth -= 1
    span = span.parent(levels[depth].opening.shares.value, levels[depth].letter)
  }

  (depth, span)
}

// Whether following `levels` inward, from a box with this top and length, ends at `anchor`.
spec fn leads_to(top: Int, length: Int, levels: [Level], anchor: Span) -> Bool {
  level = levels.first() else return top == anchor.top.value() and length == anchor.length()
  shares = level.opening.shares.value
  from = offset(length, shares.cuts[level.letter], shares.total())
  to = offset(length, shares.cuts[level.letter + 1], shares.total())
  leads_to(top + from, to - from, levels[1..], anchor)
}

// There's nothing outside the root, so the view stops against its edges.
fn held_in_view(root: Span) -> Span {
  claim is_covered_by(result)
  claim result.length() == max(root.length(), view_height)

  // It moves no further than it has to.
  claim result.top.value() == max(min(root.top.value(), 0), view_height - result.length())

  view = Span.of_view()
  height = root.height()
  if not viewport.is_as_tall_as(root, view_height) { return view }
  if root.top.compare(view.top) > 0 { return Span { top: view.top, bottom: height } }
  if root.bottom.compare(view.bottom) < 0 {
    return Span { top: view.bottom.sub(height), bottom: view.bottom }
  }

  root
}
