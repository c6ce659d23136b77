// The words in which `Writer.step` states its claims about a frame and about finishing.
part of steering

// What holds of the boxes of every frame, if `path` leads to the innermost one that's written.
spec fn shows_the_path(boxes: [LetterBox], path: [Level], letters: [Letter]) -> Bool {
  fill_their_parents(boxes, letters)
    and are_written_under_the_crosshair(boxes)
    and are_written_along(boxes, path)
}

// Rule 1: the boxes inside a box fill it exactly, in the alphabet's order.
//
// A first child begins where its parent does, and each box ends where the next one that's outside
// it begins. A last child and its parent have the same next box, so they end together.
spec fn fill_their_parents(boxes: [LetterBox], letters: [Letter]) -> Bool {
  boxes.size > 0
    and boxes[0].top == 0.0
    and holds_up_to(boxes, 0, boxes.size)
    and (every box in boxes { box.top <= box.bottom and is_labeled(box, letters) })
    and (every i in 1..boxes.size {
      if boxes[i].depth > boxes[i - 1].depth { is_first_inside(boxes[i - 1], boxes[i]) }
    })
    and (every i in 0..boxes.size {
      every j in i + 1..boxes.size {
        if holds_up_to(boxes, i, j) and boxes[j].depth <= boxes[i].depth {
          is_followed_by(boxes[i], boxes[j], letters.size)
        }
      }
    })
    and every i, box in boxes {
      if holds_up_to(boxes, i, boxes.size) { box.bottom == 1.0 }
    }
}

// Whether the boxes after `outer` and before `end` are all inside it.
spec fn holds_up_to(boxes: [LetterBox], outer: Int, end: Int) -> Bool {
  require 0 <= outer < end <= boxes.size

  every i in outer + 1..end { boxes[i].depth > boxes[outer].depth }
}

spec fn is_labeled(box: LetterBox, letters: [Letter]) -> Bool {
  index = box.letter_index else return box.letter.size == 0 and not box.is_ending
  0 <= index < letters.size
    and box.letter == letters[index].text
    and box.is_ending == letters[index].is_ending
}

// Only the top of the view can hide a box's first letters.
spec fn is_first_inside(parent: LetterBox, child: LetterBox) -> Bool {
  child.depth == parent.depth + 1
    and child.top == parent.top
    and (child.letter_index == 0 or child.top == 0.0)
}

// What follows a box is the next letter's, or if there's no next letter, one that's further out.
spec fn is_followed_by(box: LetterBox, next: LetterBox, letter_count: Int) -> Bool {
  spec letter = box.letter_index else -1
  box.bottom == next.top
    and if next.depth == box.depth {
      (next.letter_index else -1) == letter + 1
    } else {
      letter == letter_count - 1
    }
}

// A box is written just when it's drawn under the crosshair, and then its children are shown too.
spec fn are_written_under_the_crosshair(boxes: [LetterBox]) -> Bool {
  every i, box in boxes {
    box.is_written == (box.top <= 0.5 < box.bottom and box.left <= 0.5)
      and if box.is_written { i + 1 < boxes.size and boxes[i + 1].depth > box.depth }
  }
}

// Rule 3: the text is the letters of the boxes that I'm in.
//
// The written boxes are the first box and one more at each depth, down to the last letter of the
// path. Each shows the letter that the path has at that depth.
spec fn are_written_along(boxes: [LetterBox], path: [Level]) -> Bool {
  spec written = boxes.filter(box => box.is_written)
  boxes.size > 0
    and boxes[0].is_written
    and boxes[0].depth >= 0
    and boxes[0].depth + written.size == path.size + 1
    and every i, box in written {
      box.depth == boxes[0].depth + i
        and (box.letter_index else -1)
          == if box.depth == 0 { -1 } else { path[box.depth - 1].letter }
    }
}

// What holds from one step to the next. `moved` is a box on `old_path`, where the step has put it.
spec fn Writer.follows_the_move(
  self,
  boxes: [LetterBox],
  old_path: [Level],
  moved: Placed,
) -> Bool {
  spec root_depth = @whole_path.size - @trail.path.size
  loses_only_what_was_left(old_path, @whole_path, moved)
    and are_placed_along(boxes, root_depth, @whole_path, moved)
    and is_anchored_along(@trail.anchor, root_depth, @whole_path, moved)
}

// Rule 3: backing out of a box removes its letter, and no other.
//
// `outermost` is a box on the old path, where the step has moved it to. The letters that lead to it
// stay, and so do those after it whose boxes are still under the crosshair. The next one goes.
spec fn loses_only_what_was_left(before: [Level], after: [Level], outermost: Placed) -> Bool {
  spec depth = outermost.depth
  depth <= before.size
    and part_after(depth + still_written(outermost.span.extent(), before[depth..]), before, after)
}

// Rule 4, for the written boxes: each is where its shares put it, inside the box that was moved.
// The boxes' depths count from `root_depth` along the path.
spec fn are_placed_along(
  boxes: [LetterBox],
  root_depth: Int,
  path: [Level],
  outermost: Placed,
) -> Bool {
  every box in boxes.filter(box => box.is_written) {
    outermost.depth <= root_depth + box.depth <= path.size
      and shows(box, follow(outermost.span.extent(), path[outermost.depth..root_depth + box.depth]))
  }
}

// The same for the box that the next step will move.
spec fn is_anchored_along(
  anchor: Placed,
  root_depth: Int,
  path: [Level],
  outermost: Placed,
) -> Bool {
  outermost.depth <= root_depth + anchor.depth <= path.size
    and anchor.span.extent()
      == follow(outermost.span.extent(), path[outermost.depth..root_depth + anchor.depth])
}

spec fn shows(box: LetterBox, extent: Extent) -> Bool {
  box.top == fraction(extent.top, view_height)
    and box.bottom == fraction(extent.bottom, view_height)
}

// Rule 9: nothing is delivered to someone who's waiting, sliding, backing out or stopped.
spec fn may_finish(input: Input, steering_time: Duration) -> Bool {
  heads_in_within(input, tie_slack)
    and steering_time > 0s
    and if input is :pointer(x, _) { x > 0.5 }  // The crosshair itself counts as a tie.
}

// The endings that are finished are those that fill the view, if the step headed in and made the
// boxes grow.
spec fn finishes_what_fills_the_view(
  frame: Frame,
  trail: Trail,
  input: Input,
  move: Motion,
) -> Bool {
  require input.is_finite(), frame.boxes.size > 0

  (frame.finished.is_empty() or move.makes_boxes_grow and is_filling(frame.boxes[0]))
    and if move.makes_boxes_grow and input.heads_in() {
      no_ending_fills_the_view(frame.boxes, trail.path, trail.letters)
    }
}

// Whether a box covers the view from top to bottom, and is at least twice as tall.
spec fn is_filling(box: LetterBox) -> Bool {
  box.top == 0.0 and box.bottom == 1.0 and box.left == 0.0
}

// Whether the boxes that fill the view are only the first one and those around it, and none of them
// is an ending's.
spec fn no_ending_fills_the_view(boxes: [LetterBox], path: [Level], letters: [Letter]) -> Bool {
  boxes.size > 0
    and 0 <= boxes[0].depth <= path.size
    and has_no_ending(path[..boxes[0].depth], letters)
    and every i in 1..boxes.size { not is_filling(boxes[i]) }
}

// Rule 4, for finishing: these are the same boxes in the same places, with depths that count from
// `root_depth`. Only the new root loses its letter.
spec fn are_renamed(after: [LetterBox], before: [LetterBox], root_depth: Int) -> Bool {
  after.size == before.size
    and every i in 0..after.size { is_renamed(after[i], before[i], root_depth) }
}

spec fn is_renamed(box: LetterBox, was: LetterBox, root_depth: Int) -> Bool {
  identical((box.top, box.bottom, box.left), (was.top, was.bottom, was.left))
    and box.is_written == was.is_written
    and box.depth == was.depth - root_depth
    and if box.depth == 0 {
      box.letter_index is none and box.letter.size == 0 and not box.is_ending
    } else {
      box.letter_index == was.letter_index
        and box.letter == was.letter
        and box.is_ending == was.is_ending
    }
}
