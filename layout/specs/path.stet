// The path from the root to the innermost written box, and the text that it spells.
import ../letter { Letter }
import ../level { Level }
import ../node { Node, Place }
import ../scene { Opening, Openings, Placed }
import ../viewport { fills_view }
import ./tiling { are_filling_first }
import ./written { is_chain, written_of }

pub spec fn spelled(path: [Level], letters: [Letter]) -> [u8] {
  last = path.last() else return []
  spelled(path[..path.size - 1], letters)
    + if last.letter < letters.size { letters[last.letter].text.bytes } else { [] }
}

// What the path spells after its last ending.
pub spec fn last_message(path: [Level], letters: [Letter]) -> [u8] {
  last = path.last() else return []
  if is_ending(last, letters) { return [] }
  last_message(path[..path.size - 1], letters)
    + if last.letter < letters.size { letters[last.letter].text.bytes } else { [] }
}

pub spec fn is_ending(level: Level, letters: [Letter]) -> Bool {
  level.letter < letters.size and letters[level.letter].is_ending
}

// The place of the box that the first `depth` levels lead to.
pub spec fn place_at(path: [Level], depth: Int) -> Place {
  require 0 <= depth <= path.size

  if depth == 0 { :root } else { :inside(path[depth - 1].opening.id, path[depth - 1].letter) }
}

// Whether this is the box that the first `depth` levels lead to.
pub spec fn is_node_at(node: Node, path: [Level], depth: Int, letters: [Letter]) -> Bool {
  0 <= depth <= path.size
    and node.place == place_at(path, depth)
    and node.text_size == spelled(path[..depth], letters).size
    and node.message_size == last_message(path[..depth], letters).size
}

// Whether each level is in the box that those before it lead to.
pub spec fn is_linked(path: [Level], letters: [Letter], next_id: Int) -> Bool {
  every depth, level in path {
    is_node_at(level.node, path, depth, letters)
      and level.opening.suits(level.node.place, letters.size, next_id)
  }
}

// Whether this is the box that the path leads to at its depth.
pub spec fn is_on(box: Placed, path: [Level], letters: [Letter]) -> Bool {
  is_node_at(box.node, path, box.depth, letters)
}

// Whether these are the boxes at the path's last few depths.
pub spec fn ends_path(way: [Placed], path: [Level], letters: [Letter]) -> Bool {
  every i, box in way {
    box.depth == path.size + 1 - way.size + i and is_on(box, path, letters)
  }
}

pub spec fn are_kept_in(levels: [Level], open: Map<Place, Opening>) -> Bool {
  every level in levels { open.get(level.node.place) == level.opening }
}

// The levels that lead from the first of these boxes to the last.
pub spec fn levels_along(way: [Placed], open: Map<Place, Opening>, letters: [Letter]) -> [Level] {
  opaque

  require way.size > 0, is_chain(way, open, letters)
  claim result.size == way.size - 1
  claim every i, level in result {
    level.node == way[i].node
      and open.get(level.node.place) == level.opening
      and level.letter == way[i + 1].letter()
  }

  if way.size == 1 { return [] }
  (parent, child) = (way[way.size - 2], way[way.size - 1])
  levels_along(way[..way.size - 1], open, letters)
    + [Level { node: parent.node, opening: open[parent.node.place], letter: child.letter() }]
}

// The boxes up to the anchor are the first that are written.
pub proof fn way_passes_the_anchor(boxes: [Placed], anchor: Int) {
  require 0 <= anchor < boxes.size, are_filling_first(boxes, []), boxes[0].is_written()
  require anchor == 0 or fills_view(boxes[anchor].span.extent())
  claim written_of(boxes).size > anchor and written_of(boxes)[..anchor + 1] == boxes[..anchor + 1]
  claim written_of(boxes)[anchor..] == written_of(boxes[anchor..])

  prove written_of(boxes[..anchor + 1]) == boxes[..anchor + 1]
}

// A path that's cut off at a scene's first box can go on along that scene's written boxes.
pub proof fn path_goes_on(
  earlier: [Level],
  earlier_id: Int,
  way: [Placed],
  openings: Openings,
  letters: [Letter],
) {
  require way.size > 0, is_chain(way, openings.by_place, letters), openings.is_sound(letters.size)
  require is_linked(earlier, letters, earlier_id), earlier_id <= openings.next_id
  require is_on(way[0], earlier, letters)

  spec depth = way[0].depth
  spec path = earlier[..depth] + levels_along(way, openings.by_place, letters)
  claim is_linked(path, letters, openings.next_id)
  claim ends_path(way, path, letters)

  prove every i in 0..way.size { way[i].depth == depth + i and is_on(way[i], path, letters) }

  prove every i in depth..path.size {
    is_on(way[i - depth], path, letters) and path[i].node.place == way[i - depth].node.place
  }
}

pub proof fn one_more_letter(path: [Level], depth: Int, letters: [Letter]) {
  require 0 <= depth < path.size, path[depth].letter < letters.size
  claim spelled(path[..depth + 1], letters)
    == spelled(path[..depth], letters) + letters[path[depth].letter].text.bytes
}

pub proof fn text_begins_with_its_start(path: [Level], depth: Int, letters: [Letter]) {
  require 0 <= depth <= path.size
  claim spelled(path[..depth], letters).is_prefix_of(spelled(path, letters))
  decreases path.size

  if depth < path.size {
    text_begins_with_its_start(path[..path.size - 1], depth, letters)
  }
}

// A box is opened after its parent, so ids grow along a path, and no two levels share a place.
pub proof fn places_differ(path: [Level], letters: [Letter], next_id: Int, outer: Int, inner: Int) {
  require is_linked(path, letters, next_id), 0 <= outer < inner < path.size
  claim path[outer].node.place.parent_id() < path[inner].node.place.parent_id()
  decreases inner

  if inner > outer + 1 { places_differ(path, letters, next_id, outer, inner - 1) }
}
