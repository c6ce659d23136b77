// Carries what's known of a scene over to the frame that describes it.
part of steering

spec fn describes(box: LetterBox, placed: Placed, letters: [Letter]) -> Bool {
  is_labeled(box, letters)
    and (box.letter_index else -1) == placed.letter()
    and box.depth == placed.depth
    and shows(box, placed.span.extent())
    and is_filling(box) == viewport.fills_view(placed.span.extent())
    and box.is_written == is_under_crosshair(placed.span.extent())
    and box.is_written == (box.top <= 0.5 < box.bottom and box.left <= 0.5)
}

spec fn describe_all(boxes: [LetterBox], placed: [Placed], letters: [Letter]) -> Bool {
  boxes.size == placed.size and every i in 0..boxes.size { describes(boxes[i], placed[i], letters) }
}

proof fn frame_keeps_the_rules(
  boxes: [LetterBox],
  placed: [Placed],
  anchor: Int,
  path: [Level],
  letters: [Letter],
) {
  require 0 <= anchor < placed.size, describe_all(boxes, placed[anchor..], letters)
  require is_tiled(placed, letters.size), tiling.holds_up_to(placed, anchor, placed.size)
  require viewport.is_covered_by(placed[anchor].span)
  require every i, box in placed {
    if box.is_written() { i + 1 < placed.size and placed[i + 1].depth > box.depth }
  }

  require ends_path(written_of(placed[anchor..]), path, letters)
  require every box in written_of(placed[anchor..]) { is_reached(box, placed[0], path) }

  claim fill_their_parents(boxes, letters) and are_written_under_the_crosshair(boxes)
  claim are_written_along(boxes, path) and are_placed_along(boxes, 0, path, placed[0])
  claim is_spelled_after(placed[anchor].depth, boxes, path, letters)

  inner_boxes_are_tiled(placed, anchor, letters.size)
  frame_is_tiled(boxes, placed[anchor..], letters)
  frame_spells_the_path(boxes, placed[anchor..], path, letters)
  frame_is_placed(boxes, placed[anchor..], placed[0], path, letters)
}

// Whether the written boxes inside the first one spell the path from this depth on.
spec fn is_spelled_after(depth: Int, boxes: [LetterBox], path: [Level], letters: [Letter]) -> Bool {
  0 <= depth <= path.size
    and boxes.size > 0
    and spelled(path, letters)
      == spelled(path[..depth], letters) + letters_of(only_written(boxes[1..]))
}

proof fn frame_is_tiled(boxes: [LetterBox], placed: [Placed], letters: [Letter]) {
  require describe_all(boxes, placed, letters), is_tiled(placed, letters.size)
  require placed.size > 0, placed[0].top() <= 0
  claim fill_their_parents(boxes, letters)

  prove every i in 0..boxes.size {
    every j in i + 1..=boxes.size { holds_up_to(boxes, i, j) == tiling.holds_up_to(placed, i, j) }
  }

  prove tiling.are_joined(placed, letters.size)
  prove every i in 0..boxes.size { boxes[i].top <= boxes[i].bottom } by {
    viewport.fractions_keep_their_order(placed[i].top(), placed[i].bottom())
  }
}

spec fn letters_of(boxes: [LetterBox]) -> [u8] {
  last = boxes.last() else return []
  letters_of(boxes[..boxes.size - 1]) + last.letter.bytes
}

spec fn only_written(boxes: [LetterBox]) -> [LetterBox] { boxes.filter(box => box.is_written) }

proof fn written_are_described(boxes: [LetterBox], placed: [Placed], letters: [Letter]) {
  require describe_all(boxes, placed, letters)
  claim describe_all(only_written(boxes), written_of(placed), letters)
  decreases boxes.size

  if boxes.size > 0 {
    spec last = boxes.size - 1
    written_are_described(boxes[..last], placed[..last], letters)
  }
}

proof fn frame_spells_the_path(
  boxes: [LetterBox],
  placed: [Placed],
  path: [Level],
  letters: [Letter],
) {
  require describe_all(boxes, placed, letters), placed.size > 0, placed[0].is_written()
  require ends_path(written_of(placed), path, letters)
  claim are_written_along(boxes, path)
  claim is_spelled_after(placed[0].depth, boxes, path, letters)

  written_are_described(boxes, placed, letters)
  prove identical(only_written(boxes), [boxes[0]] + only_written(boxes[1..]))
  prove written_of(placed)[0] == placed[0]
  spec inner = only_written(boxes[1..])
  prove every i in 0..inner.size { describes(inner[i], written_of(placed)[i + 1], letters) }
  letters_end_the_text(inner, path, letters)
}

proof fn letters_end_the_text(boxes: [LetterBox], path: [Level], letters: [Letter]) {
  spec depth = path.size - boxes.size

  require depth >= 0,
    every i, box in boxes {
      is_labeled(box, letters) and box.letter_index == path[depth + i].letter
    }

  claim spelled(path, letters) == spelled(path[..depth], letters) + letters_of(boxes)

  decreases boxes.size

  if boxes.size > 0 {
    letters_end_the_text(boxes[..boxes.size - 1], path[..path.size - 1], letters)
  }
}

proof fn frame_is_placed(
  boxes: [LetterBox],
  placed: [Placed],
  outermost: Placed,
  path: [Level],
  letters: [Letter],
) {
  require describe_all(boxes, placed, letters)
  require every box in written_of(placed) { is_reached(box, outermost, path) }
  claim are_placed_along(boxes, 0, path, outermost)
}

proof fn new_root_keeps_the_rules(
  boxes: [LetterBox],
  before: [LetterBox],
  trail: Trail,
  earlier: Trail,
  root_depth: Int,
) {
  spec (rest, whole, letters) = (trail.path, earlier.path, trail.letters)

  require shows_the_path(before, whole, letters), are_renamed(boxes, before, root_depth)
  require new_root.goes_on_from(rest, whole, root_depth), root_depth <= before[0].depth

  claim shows_the_path(boxes, rest, letters)
  claim is_spelled_after(boxes[0].depth, boxes, rest, letters)

  new_root_keeps_the_tiling(boxes, before, root_depth, letters)
  written_are_renamed(boxes, before, root_depth)
  written_boxes_spell_the_path(boxes, rest, letters)
}

proof fn new_root_keeps_the_tiling(
  boxes: [LetterBox],
  before: [LetterBox],
  root_depth: Int,
  letters: [Letter],
) {
  require fill_their_parents(before, letters),
    are_renamed(boxes, before, root_depth),
    root_depth <= before[0].depth
  claim fill_their_parents(boxes, letters)

  prove every i in 0..boxes.size {
    every j in i + 1..=boxes.size { holds_up_to(boxes, i, j) == holds_up_to(before, i, j) }
  }
}

proof fn written_boxes_spell_the_path(boxes: [LetterBox], path: [Level], letters: [Letter]) {
  require are_written_along(boxes, path), every box in boxes { is_labeled(box, letters) }
  claim is_spelled_after(boxes[0].depth, boxes, path, letters)

  spec inner = only_written(boxes[1..])

  // The written boxes inside the first have the path's last letters.
  letters_end_the_text(inner, path, letters)
}

proof fn written_are_renamed(boxes: [LetterBox], before: [LetterBox], root_depth: Int) {
  require are_renamed(boxes, before, root_depth)
  claim are_renamed(only_written(boxes), only_written(before), root_depth)
  decreases boxes.size

  if boxes.size > 0 {
    spec last = boxes.size - 1
    written_are_renamed(boxes[..last], before[..last], root_depth)
  }
}

proof fn new_root_keeps_the_places(
  boxes: [LetterBox],
  before: [LetterBox],
  root_depth: Int,
  path: [Level],
  outermost: Placed,
) {
  require are_renamed(boxes, before, root_depth), are_placed_along(before, 0, path, outermost)
  claim are_placed_along(boxes, root_depth, path, outermost)
}
