// Where the writer is among the boxes.
//
// Only one box has coordinates: the anchor, which is the innermost box that fills the view, or else
// the root. Going in hands that job to a child, and backing out hands it to a parent, so the
// coordinates stay small however long the text grows.
import ./letter { Letter }
import ./level { Level }
import ./messages { Message, has_no_ending, is_split_into, messages_along }
import ./node { root_node }
import ./scene { Openings, Placed, Scene, spell }
import ./span { Span, view_height }
import ./specs/backing_out { follow, is_reached, way_is_followed }
import ./specs/new_root {
  from_new_root, goes_on_from, ids_are_not_negative, inner_texts_are_longer,
  message_is_shorter_after_an_ending, rest_is_linked, text_starts_afresh,
}
import ./specs/path {
  are_kept_in, ends_path, is_linked, is_on, levels_along, one_more_letter, path_goes_on,
  places_differ, spelled, text_begins_with_its_start, way_passes_the_anchor,
}
import ./specs/tiling { are_filling_first }
import ./specs/written { is_way_in, written_of }
import ./viewport { Side, fills_view, is_covered_by, is_filled_by, uncovered_side }

pub type Trail {
  pub readonly letters: List<Letter>,
  levels: List<Level>,  // From the root inward.
  leading_run: Size,    // How many of them, from the root, repeat one letter.
  pub readonly anchor: Placed,
  pub readonly text: Text,          // The anchor's.
  pub readonly openings: Openings,  // Of the boxes in view.

  // The levels, and then those of the written boxes inside the anchor.
  pub readonly path: ProofOnly<List<Level>>,
}
  claim is_on(@anchor, @path, @letters) and @levels == @path[..@anchor.depth]
  claim @text == spelled(@levels, @letters)
  claim is_leading_run(@leading_run, @levels)
  claim is_linked(@path, @letters, @openings.next_id) and @openings.is_sound(@letters.size)
  claim @anchor.depth <= @path.size and are_kept_in(@path[@anchor.depth..], @openings.by_place)

  // However long the text is, the coordinates that are moved have at least 48 bits.
  claim is_covered_by(@anchor.span)

// All that it takes to lay out a scene.
pub data Start { outermost: Placed, text: Text, known: Openings }

pub fn Trail.new(letters: [Letter]) -> Trail {
  claim result.letters == letters and result.path.is_empty()

  root = Placed { node: root_node, span: Span.of_view(), depth: 0 }
  Trail {
    letters,
    levels: [],
    leading_run: 0,
    anchor: root,
    text: "",
    openings: Openings {},
    path: proof_only([]),
  }
}

// Where to start laying out if the anchor moves to `span`. This changes nothing, since the layout
// may yet fail.
pub fn Trail.start_at(self, take span: Span) -> Start {
  claim @can_start_from(result)

  // It's a box that has the anchor at `span`, held back only if the root's edge would show.
  spec moved = back_out(@levels, @leading_run, old span)
  claim result.outermost.depth == moved.0 and result.outermost.span == held_in_view(moved.1)

  (depth, outer) = back_out(@levels, @leading_run, span)
  node = if @levels.get(depth) is some(level) { level.node } else { @anchor.node }
  outermost = Placed { node, span: held_in_view(outer), depth }

  var known = @openings
  for index in depth..@levels.size {
    invariant every i in depth..@path.size {
      if i < index or i >= @levels.size {
        known.by_place.get(@path[i].node.place) == @path[i].opening
      }
    }

    prove every i in 0..@path.size {
      i == index or @path[i].node.place != @path[index].node.place
    } by {
      if i != index {
        places_differ(@path, @letters, @openings.next_id, min(i, index), max(i, index))
      }
    }

    known.by_place[@levels[index].node.place] = @levels[index].opening
  }

  text: Text = @text[..outermost.node.text_size]
  Start { outermost, text, known }
}

// Whether a layout can begin here. Its first box is on the path and covers the view, so that the
// view shows nothing but boxes. Every written box from there inward keeps its shares.
pub spec fn Trail.can_start_from(self, start: Start) -> Bool {
  is_covered_by(start.outermost.span)
    and (start.outermost.depth == 0 or fills_view(start.outermost.span.extent()))
    and start.outermost.depth <= @anchor.depth
    and is_on(start.outermost, @path, @letters)
    and start.known.is_sound(@letters.size)
    and start.known.next_id == @openings.next_id
    and are_kept_in(@path[start.outermost.depth..], start.known.by_place)
}

// Makes a scene that was laid out from `start_at` the current one.
pub fn Trail.settle(edit self, take laid_out: Scene) {
  proved require @is_continued_by(laid_out)
  claim @letters == old @letters and @path == (old self).path_after(old laid_out)
  claim @anchor == (old laid_out).boxes[find_anchor((old laid_out).boxes)]
  claim ends_path(
    written_of((old laid_out).boxes[find_anchor((old laid_out).boxes)..]),
    @path,
    @letters,
  )
  claim every box in written_of((old laid_out).boxes[find_anchor((old laid_out).boxes)..]) {
    is_reached(box, (old laid_out).boxes[0], @path)
  }

  claim is_reached(@anchor, (old laid_out).boxes[0], @path)

  spec (depth, way, path) =
    (laid_out.boxes[0].depth, written_of(laid_out.boxes), @path_after(laid_out))
  Scene { boxes, openings } = take laid_out
  anchor = find_anchor(boxes)
  proof way_passes_the_anchor(boxes, anchor)
  proof path_goes_on(@path, @openings.next_id, way, openings, @letters)
  prove every i in 0..way.size { is_reached(way[i], way[0], path) } by {
    way_is_followed(way, openings.by_place, @letters, 0, i)
  }

  proof text_begins_with_its_start(@levels, depth, @letters)
  prove @levels[..depth] == path[..depth] and @path[..depth] == path[..depth]

  @levels.truncate(boxes[0].depth)
  @text.truncate(boxes[0].node.text_size)
  for index in 0..anchor {
    invariant @levels == path[..depth + index] and @text == spelled(path[..depth + index], @letters)

    (parent, child) = (boxes[index], boxes[index + 1])
    prove parent == way[index] and child == way[index + 1]
    opening = openings.by_place.get(parent.node.place) else panic("a box that has a child is open")
    :inside(_, letter) = child.node.place else panic("only the first box can be the root")
    @levels.push(Level { node: parent.node, opening, letter })

    prove @levels[depth + index] == path[depth + index]
    proof one_more_letter(path, depth + index, @letters)
    spell(edit @text, child, @letters)
  }

  prove boxes[anchor] == way[anchor]
  @leading_run = count_leading_run(@levels, min(@leading_run, boxes[0].depth))
  @anchor = boxes[anchor]
  @openings = openings
  @path = proof_only(path)
}

// Whether an ending's box fills the view. It may be hidden by one inside it.
pub fn Trail.is_in_an_ending(self) -> Bool {
  claim result == not has_no_ending(@path[..@anchor.depth], @letters)

  proof message_is_shorter_after_an_ending(@levels, @letters)
  @anchor.node.is_in_an_ending()
}

// Makes the innermost such box the root, and forgets all that's outside it. Returns the messages
// that led to it.
pub fn Trail.finish(edit self) -> List<Message> {
  proved require not has_no_ending(@path[..@anchor.depth], @letters)
  claim @letters == old @letters and is_split_into(old @path, result, @path, @letters)
  claim has_no_ending(@path[..@anchor.depth], @letters)

  // The anchor is the same box, in the same place.
  claim @anchor.span == old @anchor.span
  claim @path.size - @anchor.depth == old @path.size - old @anchor.depth

  (messages, root_depth) = messages_along(@levels, @letters)
  finished_size = @anchor.node.text_size - @anchor.node.message_size

  spec (whole, kept) = (@path, @anchor.depth - root_depth)
  prove root_depth > 0 and @levels[..root_depth] == whole[..root_depth]
  prove finished_size == spelled(whole[..root_depth], @letters).size by {
    text_starts_afresh(@levels, root_depth, @levels[root_depth..], kept, @letters)
    message_is_shorter_after_an_ending(@levels[root_depth..], @letters)
  }

  proof inner_texts_are_longer(whole, root_depth, @letters, @openings.next_id)
  spec rest = from_new_root(whole[root_depth..], finished_size)
  proof rest_is_linked(whole, root_depth, finished_size, @letters, @openings.next_id)
  prove goes_on_from(rest, whole, root_depth)
  proof text_starts_afresh(whole, root_depth, rest, kept, @letters)
  proof ids_are_not_negative(whole, @letters, @openings.next_id)

  @text = copy @text[finished_size..]
  @levels.remove_range(0, root_depth)
  for edit level in @levels { level.node.text_size -= finished_size }
  @anchor.node.text_size -= finished_size
  @anchor.depth -= root_depth

  // The box keeps its opening under its new name, so its children stay as they are.
  if @levels.is_empty() {
    @openings.by_place[:root] =
      @openings.by_place.get(@anchor.node.place) else panic("the anchor is open")
    @anchor.node.place = :root
  } else {
    @openings.by_place[:root] = @levels[0].opening
    @levels[0].node.place = :root
  }

  prove @levels == rest[..kept]
  @leading_run = count_leading_run(@levels, 0)
  @path = proof_only(rest)
  messages
}

pub spec fn Trail.is_continued_by(self, scene: Scene) -> Bool {
  outermost = scene.boxes.first() else return false
  is_on(outermost, @path, @letters)
    and outermost.depth <= @anchor.depth
    and is_covered_by(outermost.span)
    and are_filling_first(scene.boxes, [])
    and is_way_in(written_of(scene.boxes), scene.openings.by_place, @letters)
    and scene.openings.is_sound(@letters.size)
    and scene.openings.next_id >= @openings.next_id
}

// The path as far as the scene's first box, and then through its written boxes.
pub spec fn Trail.path_after(self, scene: Scene) -> [Level] {
  require @is_continued_by(scene)

  @path[..scene.boxes[0].depth]
    + levels_along(written_of(scene.boxes), scene.openings.by_place, @letters)
}

// The boxes that fill the view come first in a scene, each inside the one before.
pub fn find_anchor(boxes: [Placed]) -> Int {
  claim result == 0 or 0 < result < boxes.size and fills_view(boxes[result].span.extent())
  claim every i in result + 1..boxes.size { not fills_view(boxes[i].span.extent()) }

  boxes.find_last_where(box => is_filled_by(box.span)) else 0
}

spec fn is_leading_run(size: Int, levels: [Level]) -> Bool {
  0 <= size <= levels.size and every i in 0..size { levels[i].letter == levels[0].letter }
}

// This goes on from a part of the run that's known, so that a step doesn't count it all again.
fn count_leading_run(levels: [Level], known: Size) -> Size {
  proved require is_leading_run(known, levels)
  claim is_leading_run(result, levels)
  claim result == levels.size or levels[result].letter != levels[0].letter

  var size = known
  while size < levels.size and levels[size].letter == levels[0].letter { size += 1 }

  size
}

// Goes outward from the anchor until a box is the root, fills the view, or would fill it if it were
// held against the root's edge. Returns its depth and its span.
fn back_out(levels: [Level], leading_run: Size, anchor: Span) -> (Size, Span) {
  proved require is_leading_run(leading_run, levels)
  claim result.0 <= levels.size
  claim result.0 == 0
    or fills_view(result.1.extent())
    or shows_the_roots_edge(result.1, levels[..result.0], levels[0].opening.shares.count())

  // However many levels that takes, the anchor stays exactly where it is.
  claim follow(result.1.extent(), levels[result.0..]) == anchor.extent()

  var depth = levels.size, span = anchor
  while depth > 0 and not is_filled_by(span) {
    // A run of the first or the last letter shares an edge with the root. Going out to the root to
    // hold it in view would give the same boxes, but cost each step a walk through the whole run.
    if depth <= leading_run and uncovered_side(span) is some(side) and levels[0].side() == side {
      break
    }

    depth -= 1
    span = span.parent(levels[depth].opening.shares.value, levels[depth].letter)
  }

  (depth, span)
}

// Whether a box is tall enough to fill the view, and falls short only at an edge that it shares
// with the root. `outer` leads to it.
spec fn shows_the_roots_edge(box: Span, outer: [Level], letter_count: Int) -> Bool {
  box.length() >= 2 * view_height
    and (box.top.value() > 0 and (every level in outer { level.letter == 0 })
      or box.bottom.value() < view_height
        and (every level in outer { level.letter == letter_count - 1 }))
}

// There's nothing outside the root, so the view stops against its edges. `box` is one that
// `back_out` ended at, so any gap that it leaves is outside the root.
fn held_in_view(box: Span) -> Span {
  claim is_covered_by(result)
  claim result.length() == max(box.length(), view_height)

  // It moves no further than it has to.
  claim result.top.value() == max(min(box.top.value(), 0), view_height - result.length())

  view = Span.of_view()
  height = box.height()
  if not viewport.is_as_tall_as(box, view_height) { return view }
  if box.top.compare(view.top) > 0 { return Span { top: view.top, bottom: height } }
  if box.bottom.compare(view.bottom) < 0 {
    return Span { top: view.bottom.sub(height), bottom: view.bottom }
  }

  box
}
