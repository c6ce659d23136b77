// Why what's left of a path is a path too, once an ending's box on it has become the root. The
// code that makes it so is `Trail.finish`.
import ../letter { Letter }
import ../level { Level }
import ../messages { has_no_ending }
import ../node { Node }
import ./path { is_ending, is_linked, last_message, spelled }

// These levels as they are once the first is the root, and the text before it is gone.
pub spec fn from_new_root(levels: [Level], finished_size: Int) -> [Level] {
  opaque

  require finished_size >= 0, every level in levels { level.node.text_size >= finished_size }
  claim result.size == levels.size
  claim every i, level in result {
    level.node.place == (if i == 0 { :root } else { levels[i].node.place })
      and level.node.text_size == levels[i].node.text_size - finished_size
      and level.node.message_size == levels[i].node.message_size
      and level.opening == levels[i].opening
      and level.letter == levels[i].letter
  }

  last = levels.last() else return []
  node = Node {
    ..last.node,
    place: if levels.size == 1 { :root } else { last.node.place },
    text_size: last.node.text_size - finished_size,
  }

  from_new_root(levels[..levels.size - 1], finished_size) + [Level { ..last, node }]
}

// Whether `rest` has the letters that the path has after this depth.
pub spec fn goes_on_from(rest: [Level], path: [Level], depth: Int) -> Bool {
  0 <= depth <= path.size
    and rest.size == path.size - depth
    and every i in 0..rest.size { rest[i].letter == path[depth + i].letter }
}

// What's written after an ending doesn't depend on what came before it.
pub proof fn text_starts_afresh(
  path: [Level],
  depth: Int,
  rest: [Level],
  count: Int,
  letters: [Letter],
) {
  require goes_on_from(rest, path, depth), 0 <= count <= rest.size
  require depth > 0, is_ending(path[depth - 1], letters)
  claim spelled(path[..depth + count], letters)
    == spelled(path[..depth], letters) + spelled(rest[..count], letters)
  claim last_message(path[..depth + count], letters) == last_message(rest[..count], letters)
  decreases count

  if count > 0 { text_starts_afresh(path, depth, rest, count - 1, letters) }
}

pub proof fn message_is_shorter_after_an_ending(path: [Level], letters: [Letter]) {
  claim if has_no_ending(path, letters) {
    last_message(path, letters) == spelled(path, letters)
  } else {
    last_message(path, letters).size < spelled(path, letters).size
  }

  decreases path.size

  if path.size > 0 {
    message_is_shorter_after_an_ending(path[..path.size - 1], letters)
  }
}

pub proof fn inner_texts_are_longer(path: [Level], depth: Int, letters: [Letter], next_id: Int) {
  require is_linked(path, letters, next_id), 0 <= depth <= path.size
  claim every level in path[depth..] {
    level.node.text_size >= spelled(path[..depth], letters).size
  }
}

pub proof fn ids_are_not_negative(path: [Level], letters: [Letter], next_id: Int) {
  require is_linked(path, letters, next_id)
  claim every i in 0..path.size { path[i].opening.id >= 0 }
}

pub proof fn rest_is_linked(
  path: [Level],
  depth: Int,
  finished_size: Int,
  letters: [Letter],
  next_id: Int,
) {
  require is_linked(path, letters, next_id),
    0 < depth <= path.size,
    is_ending(path[depth - 1], letters)
  require finished_size == spelled(path[..depth], letters).size
  require every level in path[depth..] { level.node.text_size >= finished_size }
  claim is_linked(from_new_root(path[depth..], finished_size), letters, next_id)

  spec rest = from_new_root(path[depth..], finished_size)
  ids_are_not_negative(path, letters, next_id)
  prove every i in 0..rest.size {
    rest[i].node.text_size == spelled(rest[..i], letters).size
      and rest[i].node.message_size == last_message(rest[..i], letters).size
  } by {
    text_starts_afresh(path, depth, rest, i, letters)
  }
}
