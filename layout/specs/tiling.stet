// What it means for a list of boxes to fill their parents, and why laying out keeps it so.
import ../scene { Placed }
import ../span { view_height }
import ../viewport { fills_view, is_visible }

// Boxes in drawing order fill their parents if a first child begins where its parent does, and each
// box ends where the next one that's outside it begins. A last child and its parent have the same
// next box, so they end together.
pub spec fn is_tiled(boxes: [Placed], letter_count: Int) -> Bool {
  opaque
  are_joined(boxes, letter_count)
    and boxes.size > 0
    and holds_up_to(boxes, 0, boxes.size)
    and every i, box in boxes {
      if holds_up_to(boxes, i, boxes.size) { box.bottom() >= view_height }
    }
}

pub spec fn are_joined(boxes: [Placed], letter_count: Int) -> Bool {
  (every box in boxes { is_visible(box.span.extent()) })
    and (every i in 1..boxes.size {
      if boxes[i].depth > boxes[i - 1].depth { is_first_inside(boxes[i - 1], boxes[i]) }
    })
    and every i in 0..boxes.size {
      every j in i + 1..boxes.size {
        if holds_up_to(boxes, i, j) and boxes[j].depth <= boxes[i].depth {
          is_followed_by(boxes[i], boxes[j], letter_count)
        }
      }
    }
}

// Whether the boxes after `outer` and before `end` are all inside it.
pub spec fn holds_up_to(boxes: [Placed], outer: Int, end: Int) -> Bool {
  require 0 <= outer < end <= boxes.size

  every i in outer + 1..end { boxes[i].depth > boxes[outer].depth }
}

// Only the top of the view can hide a box's first letters.
pub spec fn is_first_inside(parent: Placed, child: Placed) -> Bool {
  child.depth == parent.depth + 1
    and (child.letter() == 0 and child.top() == parent.top()
      or child.top() <= 0 and parent.top() <= 0)
}

// What follows a box is the next letter's, or if there's no next letter, one that's further out.
pub spec fn is_followed_by(box: Placed, next: Placed, letter_count: Int) -> Bool {
  box.bottom() == next.top()
    and if next.depth == box.depth {
      next.letter() == box.letter() + 1
    } else {
      next.depth < box.depth and box.letter() == letter_count - 1
    }
}

// Whether `children`, from the bottom up, fill the part of their parent that's in view.
pub spec fn fill(parent: Placed, children: [Placed], letter_count: Int) -> Bool {
  children.size > 0
    and (every child in children {
      child.depth == parent.depth + 1
        and parent.top() <= child.top()
        and child.bottom() <= parent.bottom()
    })
    and is_stack(children, letter_count)
    and is_first_inside(parent, children[children.size - 1])
    and (children[0].bottom() >= view_height
      or children[0].bottom() == parent.bottom() and children[0].letter() == letter_count - 1)
}

// Whether these boxes, from the bottom up, are visible and follow one another.
pub spec fn is_stack(boxes: [Placed], letter_count: Int) -> Bool {
  (every box in boxes { is_visible(box.span.extent()) })
    and every i in 1..boxes.size { is_followed_by(boxes[i], boxes[i - 1], letter_count) }
}

// What's true of the boxes that have been laid out, and the stack of those that are still to come.
pub spec fn is_partly_tiled(done: [Placed], pending: [Placed], letter_count: Int) -> Bool {
  opaque
  are_joined(done, letter_count)
    and is_stack(pending, letter_count)
    and (if done.is_empty() {
      pending.size == 1
    } else {
      holds_up_to(done, 0, done.size) and every box in pending { box.depth > done[0].depth }
    })
    and (if pending.size > 0 { pending[0].bottom() >= view_height })
    and (if pending.size > 0
        and done.size > 0
        and pending[pending.size - 1].depth > done[done.size - 1].depth {
          is_first_inside(done[done.size - 1], pending[pending.size - 1])
        })
    and every i in 0..done.size {
      if holds_up_to(done, i, done.size) { is_continued(done[i], pending, letter_count) }
    }
}

// Whether a box ends where the first pending box outside it begins, or else below the view.
spec fn is_continued(box: Placed, pending: [Placed], letter_count: Int) -> Bool {
  (if pending.is_empty() or pending[0].depth > box.depth { box.bottom() >= view_height })
    and every i in 0..pending.size {
      if pending[i].depth <= box.depth
          and (i == pending.size - 1 or pending[i + 1].depth > box.depth) {
        is_followed_by(box, pending[i], letter_count)
      }
    }
}

pub proof fn tiling_starts(outermost: Placed, letter_count: Int) {
  require outermost.top() <= 0, outermost.bottom() >= view_height
  claim is_partly_tiled([], [outermost], letter_count)
}

pub proof fn tiling_goes_on(
  done: [Placed],
  rest: [Placed],
  box: Placed,
  children: [Placed],
  letter_count: Int,
) {
  require is_partly_tiled(done, rest + [box], letter_count)
  require children.is_empty() or fill(box, children, letter_count)
  claim is_partly_tiled(done + [box], rest + children, letter_count)
  claim if rest.last() is some(next) { next.depth <= box.depth }

  spec (before, after, pending) = (rest + [box], done + [box], rest + children)
  prove every i in 0..done.size {
    every j in i + 1..=done.size { holds_up_to(after, i, j) == holds_up_to(done, i, j) }
  }

  prove are_joined(after, letter_count)
  prove is_stack(pending, letter_count)
  prove is_continued(box, pending, letter_count) by {
    box_is_continued(rest, box, children, letter_count)
  }

  prove every i in 0..done.size {
    if holds_up_to(after, i, after.size) { is_continued(done[i], pending, letter_count) }
  }
}

proof fn box_is_continued(rest: [Placed], box: Placed, children: [Placed], letter_count: Int) {
  require is_stack(rest + [box], letter_count), (rest + [box])[0].bottom() >= view_height
  require every child in children { child.depth > box.depth }
  claim is_continued(box, rest + children, letter_count)

  prove every i in 0..rest.size { rest[i].depth <= box.depth }
}

pub proof fn tiling_ends(boxes: [Placed], letter_count: Int) {
  require is_partly_tiled(boxes, [], letter_count)
  claim is_tiled(boxes, letter_count)
}

// The boxes that fill the view come first, and each holds all of those that come after it.
pub spec fn are_filling_first(done: [Placed], pending: [Placed]) -> Bool {
  opaque
  (every box in pending {
    if fills_view(box.span.extent()) {
      pending.size == 1 and every outer in done { fills_view(outer.span.extent()) }
    }
  })
    and every i, box in done {
      if fills_view(box.span.extent()) {
        (every outer in 0..i { fills_view(done[outer].span.extent()) })
          and holds_up_to(done, i, done.size)
          and every inner in pending { inner.depth > box.depth }
      }
    }
}

pub proof fn filling_goes_on(
  done: [Placed],
  rest: [Placed],
  box: Placed,
  children: [Placed],
  letter_count: Int,
) {
  require are_filling_first(done, rest + [box])
  require children.is_empty() or fill(box, children, letter_count)
  claim are_filling_first(done + [box], rest + children)

  prove every i, child in children {
    if fills_view(child.span.extent()) { children.size == 1 and fills_view(box.span.extent()) }
  } by {
    prove if i > 0 { is_followed_by(children[i], children[i - 1], letter_count) }
  }
}

pub proof fn inner_boxes_are_tiled(boxes: [Placed], outer: Int, letter_count: Int) {
  require is_tiled(boxes, letter_count),
    0 <= outer < boxes.size,
    holds_up_to(boxes, outer, boxes.size)
  claim is_tiled(boxes[outer..], letter_count)
}
