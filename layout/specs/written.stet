// What it means for a scene's written boxes to be the way in to the crosshair, and why laying out
// keeps it so.
import ../letter { Letter }
import ../node { Place }
import ../scene { Opening, Placed, is_child_by }
import ../shares { Shares }
import ../span { Extent }
import ../viewport { is_under_crosshair }
import ./tiling { fill, is_stack }

pub spec fn written_of(boxes: [Placed]) -> [Placed] { boxes.filter(box => box.is_written()) }

// Each box is open and is a child of the one before, and no child of the last is written.
pub spec fn is_way_in(way: [Placed], open: Map<Place, Opening>, letters: [Letter]) -> Bool {
  way.size > 0 and is_chain(way, open, letters) and is_innermost(way[way.size - 1], open)
}

pub spec fn is_chain(way: [Placed], open: Map<Place, Opening>, letters: [Letter]) -> Bool {
  (every box in way { open.has(box.node.place) and box.is_written() })
    and every i in 1..way.size { is_child(way[i - 1], way[i], open, letters) }
}

pub spec fn is_child(
  parent: Placed,
  child: Placed,
  open: Map<Place, Opening>,
  letters: [Letter],
) -> Bool {
  open.get(parent.node.place) is some(opening) and is_child_by(parent, opening, child, letters)
}

pub spec fn is_innermost(box: Placed, open: Map<Place, Opening>) -> Bool {
  open.get(box.node.place) is some(opening)
    and has_no_written_child(box.span.extent(), opening.shares.value)
}

pub spec fn has_no_written_child(box: Extent, shares: Shares) -> Bool {
  every letter in 0..shares.count() { not is_under_crosshair(box.child(shares, letter)) }
}

// The way so far goes on into the one pending box that's written, if there is one.
pub spec fn is_partway_in(
  way: [Placed],
  pending: [Placed],
  open: Map<Place, Opening>,
  letters: [Letter],
) -> Bool {
  opaque
  last = way.last() else return pending.size == 1 and pending[0].is_written()
  is_chain(way, open, letters)
    and has_at_most_one_written(pending)
    and (every box in pending {
      if box.is_written() { is_child(last, box, open, letters) }
    })
    and (is_innermost(last, open) or any box in pending { box.is_written() })
}

spec fn has_at_most_one_written(boxes: [Placed]) -> Bool {
  every i in 0..boxes.size {
    every j in i + 1..boxes.size { not boxes[i].is_written() or not boxes[j].is_written() }
  }
}

// Whether `children` are those that this opening gives the box, with no written one left out.
pub spec fn are_opened_by(
  box: Placed,
  opening: Opening,
  children: [Placed],
  letters: [Letter],
) -> Bool {
  fill(box, children, letters.size)
    and (every child in children { is_child_by(box, opening, child, letters) })
    and (has_no_written_child(box.span.extent(), opening.shares.value)
      or any child in children { child.is_written() })
}

pub spec fn keeps_all(later: Map<Place, Opening>, earlier: Map<Place, Opening>) -> Bool {
  every place: Place {
    if earlier.has(place) { identical(later.get(place), earlier.get(place)) }
  }
}

pub proof fn way_goes_on(
  done: [Placed],
  rest: [Placed],
  box: Placed,
  children: [Placed],
  was_open: Map<Place, Opening>,
  open: Map<Place, Opening>,
  letters: [Letter],
) {
  require is_partway_in(written_of(done), rest + [box], was_open, letters),
    keeps_all(open, was_open)
  require children.is_empty() and not box.is_written()
    or open.get(box.node.place) is some(opening) and are_opened_by(box, opening, children, letters)
  claim is_partway_in(written_of(done + [box]), rest + children, open, letters)

  spec way = written_of(done)
  opening_more_keeps_the_way(way, rest + [box], was_open, open, letters)

  if box.is_written() { stack_has_at_most_one_written(children, letters.size) }
}

proof fn opening_more_keeps_the_way(
  way: [Placed],
  pending: [Placed],
  was_open: Map<Place, Opening>,
  open: Map<Place, Opening>,
  letters: [Letter],
) {
  require is_partway_in(way, pending, was_open, letters), keeps_all(open, was_open)
  claim is_partway_in(way, pending, open, letters)
}

proof fn stack_has_at_most_one_written(stack: [Placed], letter_count: Int) {
  require is_stack(stack, letter_count)
  claim has_at_most_one_written(stack)
}
