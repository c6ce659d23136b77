// Carries what's known of a scene over to the frame that describes it.
part of steering

spec fn describes(box: LetterBox, placed: Placed, letters: [Text]) -> Bool {
  is_labeled(box, letters)
    and (box.letter_index else -1) == placed.letter()
    and box.depth == placed.depth
    and box.top == fraction(placed.top(), view_height)
    and box.bottom == fraction(placed.bottom(), view_height)
    and box.is_written == is_under_crosshair(placed.span.extent())
    and box.is_written == (box.top <= 0.5 < box.bottom and box.left <= 0.5)
}

spec fn describe_all(boxes: [LetterBox], placed: [Placed], letters: [Text]) -> Bool {
  boxes.size == placed.size and every i in 0..boxes.size { describes(boxes[i], placed[i], letters) }
}

proof fn frame_is_tiled(boxes: [LetterBox], placed: [Placed], letters: [Text]) {
  require describe_all(boxes, placed, letters), is_tiled(placed, letters.size)
  require placed.size > 0, placed[0].top() <= 0
  claim fill_their_parents(boxes, letters)

  prove every i in 0..boxes.size {
    every j in i + 1..=boxes.size { holds_up_to(boxes, i, j) == tiling.holds_up_to(placed, i, j) }
  }

  prove tiling.are_joined(placed, letters.size)
  prove every i in 0..boxes.size { boxes[i].top <= boxes[i].bottom } by {
    viewport.fractions_keep_their_order(placed[i].top(), placed[i].bottom())
  }
}
