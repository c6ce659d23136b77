// Lays out the boxes that are in view, and opens those that have grown large enough.
import ./letter { Letter }
import ./node { Node, Place }
import ./shares { Shares }
import ./span { Span, cuts_are_in_order, view_height }
import ./specs/tiling {
  are_filling_first, filling_goes_on, is_partly_tiled, is_tiled, tiling_ends, tiling_goes_on,
  tiling_starts,
}
import ./specs/written { are_opened_by, is_partway_in, is_way_in, way_goes_on, written_of }
import ./viewport { is_covered_by, is_under_crosshair, is_visible }

// What's kept of an open box, so that its children stay put even if the caller's weights change.
pub data Opening { id: Int, shares: Frozen<Shares> }

pub data Openings { by_place: Map<Place, Opening> = Map(), next_id: Int = 0 }

pub data Placed {
  node: Node,
  span: Span,
  depth: Size,  // The number of letters in the box's text.
}

pub spec fn Placed.top(self) -> Int { @span.top.value() }
pub spec fn Placed.bottom(self) -> Int { @span.bottom.value() }

pub spec fn Placed.is_written(self) -> Bool { is_under_crosshair(@span.extent()) }

// The root has no letter, and counts as -1.
pub spec fn Placed.letter(self) -> Int {
  if @node.place is :inside(_, letter) { letter } else { -1 }
}

// An opening has a share for each letter, and was made after its parent's.
pub spec fn Opening.suits(self, place: Place, letter_count: Int, next_id: Int) -> Bool {
  @shares.count() == letter_count and place.parent_id() < @id < next_id
}

pub spec fn Openings.is_sound(self, letter_count: Int) -> Bool {
  @next_id >= 0
    and every place, opening in @by_place { opening.suits(place, letter_count, @next_id) }
}

pub spec fn Openings.agrees_with(self, known: Openings) -> Bool {
  every place, opening in @by_place {
    if known.by_place.get(place) is some(kept) { opening == kept }
  }
}

// Each box comes before its children, and they go from top to bottom.
pub data Scene { boxes: List<Placed>, openings: Openings }

// Lays out `outermost`, whose text is `text`, and the visible boxes inside it. The scene has the
// openings of those boxes alone, so whatever has left the view is forgotten. `shares_after` is
// given a box's text after its last ending.
pub fn lay_out<E>(
  take outermost: Placed,
  take text: Text,
  known: Openings,
  letters: [Letter],
  open_height: Int,
  shares_after: fn(Str) -> Shares fails E,
) -> Scene fails E {
  proved require is_covered_by(outermost.span), known.is_sound(letters.size)
  proved require open_height <= view_height, outermost.node.place.parent_id() < known.next_id
  claim if succeeds { is_tiled(result.boxes, letters.size) }
  claim if succeeds {
    result.boxes.first() == old outermost and are_filling_first(result.boxes, [])
  }

  claim if succeeds {
    result.openings.is_sound(letters.size) and result.openings.next_id >= known.next_id
  }

  claim if succeeds {
    is_way_in(written_of(result.boxes), result.openings.by_place, letters)
  }

  // A box has children just when it's tall enough, and keeps the shares that it had.
  claim if succeeds {
    every i, box in result.boxes {
      (box.span.length() >= open_height)
        == (i + 1 < result.boxes.size and result.boxes[i + 1].depth > box.depth)
    }
  }

  claim if succeeds { result.openings.agrees_with(known) }

  proof tiling_starts(outermost, letters.size)
  var boxes = List<Placed>(), openings = Openings { next_id: known.next_id }

  // This doesn't recurse, since thousands of nested boxes can be in view at once.
  var pending: List<Placed> = [outermost]
  while pending.pop() is some(box) {
    invariant is_partly_tiled(boxes, pending, letters.size)
    invariant are_filling_first(boxes, pending)
    invariant if boxes.is_empty() { pending == [old outermost] } else { boxes[0] == old outermost }
    invariant openings.is_sound(letters.size) and openings.agrees_with(known)
    invariant is_partway_in(written_of(boxes), pending, openings.by_place, letters)
    invariant every i, each in boxes {
      (each.span.length() >= open_height)
        == if i + 1 < boxes.size {
          boxes[i + 1].depth > each.depth
        } else {
          pending.last() is some(next) and next.depth > each.depth
        }
    }

    invariant every each in pending {
      is_visible(each.span.extent()) and each.node.place.parent_id() < openings.next_id
    }

    invariant openings.next_id >= known.next_id

    spec (rest, was_open) = (pending, openings.by_place)
    if viewport.is_as_tall_as(box.span, open_height) {
      spell(edit text, box, letters)
      opening = known.by_place.get(box.node.place)
        else openings.make(shares_after(text[text.size - box.node.message_size..]), letters.size)

      // Whichever opening the box ends up with has a share for each letter.
      prove opening.shares.count() == letters.size
      prove if openings.by_place.get(box.node.place) is some(kept) {
        kept.shares.count() == letters.size
      }

      add_children(
        edit pending,
        box,
        openings.by_place.get_or_insert(box.node.place, opening),
        letters,
      )
    }

    spec children = pending[rest.size..]
    prove pending == rest + children
    proof tiling_goes_on(boxes, rest, box, children, letters.size)
    proof filling_goes_on(boxes, rest, box, children, letters.size)
    proof way_goes_on(boxes, rest, box, children, was_open, openings.by_place, letters)
    boxes.push(box)
  }

  proof tiling_ends(boxes, letters.size)
  Scene { boxes, openings }
}

// Turns `text`, which has to begin with the text of the box's parent, into the box's own.
pub fn spell(edit text: Text, box: Placed, letters: [Letter]) {
  :inside(_, letter) = box.node.place else return text.clear()
  text.truncate(box.node.text_size - letters[letter].text.size)
  text.add(letters[letter].text)
}

fn Openings.make(edit self, take shares: Shares, letter_count: Int) -> Opening {
  require shares.count() == letter_count

  @next_id += 1
  Opening { id: @next_id - 1, shares: Frozen.of(shares) }
}

// Adds them from the bottom up, so that they're taken from the top down.
fn add_children(edit pending: List<Placed>, parent: Placed, opening: Opening, letters: [Letter]) {
  proved require is_visible(parent.span.extent()), opening.shares.count() == letters.size
  spec start = old pending.size
  claim pending.size >= start and pending[..start] == old pending
  claim are_opened_by(parent, opening, pending[start..], letters)

  spec shares = opening.shares.value
  proof cuts_are_in_order(parent.span.extent(), shares)
  (first, end) = viewport.visible_letters(parent.span, opening.shares.value)
  for letter in reverse first..end {
    invariant pending.size == start + end - letter and pending[..start] == old pending
    invariant every i in start..pending.size {
      pending[i].letter() == end - 1 - (i - start)
        and is_child_by(parent, opening, pending[i], letters)
    }

    size = letters[letter].text.size
    pending.push(Placed {
      node: Node {
        place: :inside(opening.id, letter),
        text_size: parent.node.text_size + size,
        message_size: if letters[letter].is_ending { 0 } else { parent.node.message_size + size },
      },
      span: parent.span.child(opening.shares.value, letter),
      depth: parent.depth + 1,
    })
  }

  prove every letter in 0..letters.size {
    if is_under_crosshair(parent.span.extent().child(shares, letter)) {
      first <= letter < end and pending[start..][end - 1 - letter].is_written()
    }
  }
}

// Whether `child` is the box of one of the letters that this opening puts in `parent`.
pub spec fn is_child_by(
  parent: Placed,
  opening: Opening,
  child: Placed,
  letters: [Letter],
) -> Bool {
  :inside(parent_id, letter) = child.node.place else return false
  parent_id == opening.id
    and 0 <= letter < letters.size
    and opening.shares.count() == letters.size
    and child.span.extent() == parent.span.extent().child(opening.shares.value, letter)
    and child.depth == parent.depth + 1
    and child.node.text_size == parent.node.text_size + letters[letter].text.size
    and child.node.message_size
      == if letters[letter].is_ending {
        0
      } else {
        parent.node.message_size + letters[letter].text.size
      }
}
