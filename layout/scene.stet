// Lays out the boxes that are in view, and opens those that have grown large enough.
import ./shares { Shares }
import ./span { Span }
import ./viewport

// Names a box by its parent's id and its own letter, which is cheaper than naming it by its text.
pub type Place = root | inside(parent_id: Int, letter: Int)

// What's kept of an open box, so that its children stay put even if the caller's weights change.
pub data Opening { id: Int, shares: Frozen<Shares> }

pub data Openings { by_place: Map<Place, Opening> = Map(), next_id: Int = 0 }

pub data Placed {
  place: Place,
  span: Span,
  depth: Size,      // The number of letters in the box's text.
  text_size: Size,  // The number of bytes in it.
}

// Each box comes before its children, and they go from top to bottom.
pub data Scene { boxes: List<Placed>, openings: Openings }

// Lays out `outermost`, whose text is `text`, and the visible boxes inside it. The scene has the
// openings of those boxes alone, so whatever has left the view is forgotten.
pub fn lay_out<E>(
  take outermost: Placed,
  take text: Text,
  known: Openings,
  letters: [Text],
  open_height: Int,
  shares_after: fn(Str) -> Shares fails E,
) -> Scene fails E {
  var boxes = List<Placed>(), openings = Openings { next_id: known.next_id }

  // This doesn't recurse, since thousands of nested boxes can be in view at once.
  var pending: List<Placed> = [outermost]
  while pending.pop() is some(box) {
    if viewport.is_as_tall_as(box.span, open_height) {
      spell(edit text, box, letters)
      opening = known.by_place.get(box.place) else openings.make(shares_after(text))
      add_children(edit pending, box, opening, letters)
      openings.by_place[box.place] = opening
    }

    boxes.push(box)
  }

  Scene { boxes, openings }
}

// Turns `text`, which has to begin with the text of the box's parent, into the box's own.
pub fn spell(edit text: Text, box: Placed, letters: [Text]) {
  :inside(_, letter) = box.place else return text.clear()
  text.truncate(box.text_size - letters[letter].size)
  text.add(letters[letter])
}

fn Openings.make(edit self, take shares: Shares) -> Opening {
  @next_id += 1
  Opening { id: @next_id - 1, shares: Frozen.of(shares) }
}

// Adds them from the bottom up, so that they're taken from the top down.
fn add_children(edit pending: List<Placed>, parent: Placed, opening: Opening, letters: [Text]) {
  (first, end) = viewport.visible_letters(parent.span, opening.shares.value)
  for letter in reverse first..end {
    pending.push(Placed {
      place: :inside(opening.id, letter),
      span: parent.span.child(opening.shares.value, letter),
      depth: parent.depth + 1,
      text_size: parent.text_size + letters[letter].size,
    })
  }
}
