// The messages that a path spells, which are the stretches of it between endings.
import ./letter { Letter }
import ./level { Level }
import ./specs/path { is_ending, last_message }

pub data Message {
  text: Text,    // This leaves out the ending, and may be empty.
  ending: Text,  // The letter that finished it.
}

// One message for each ending along `levels`, oldest first, and the depth of the last ending's box.
pub fn messages_along(levels: [Level], letters: [Letter]) -> (List<Message>, Size) {
  claim result.1 <= levels.size and are_messages_of(result.0, levels[..result.1], letters)
  claim has_no_ending(levels[result.1..], letters)
  claim result.1 == 0 or is_ending(levels[result.1 - 1], letters)

  var messages = List<Message>(), text = "", depth = 0
  for index, level in levels {
    invariant text == last_message(levels[..index], letters)
    invariant are_messages_of(messages, levels[..index], letters)

    letter = letters[level.letter]
    if letter.is_ending {
      messages.push(Message { text, ending: letter.text })
      (text, depth) = ("", index + 1)
    } else {
      text.add(letter.text)
    }
  }

  (messages, depth)
}

// Whether there's one message for each of the path's endings, in order, and each has just the
// letters between its ending and the one before.
pub spec fn are_messages_of(messages: [Message], path: [Level], letters: [Letter]) -> Bool {
  level = path.last() else return messages.is_empty()
  spec before = path[..path.size - 1]
  if not is_ending(level, letters) { return are_messages_of(messages, before, letters) }

  message = messages.last() else return false
  message.ending == letters[level.letter].text
    and message.text == last_message(before, letters)
    and are_messages_of(messages[..messages.size - 1], before, letters)
}

pub spec fn has_no_ending(path: [Level], letters: [Letter]) -> Bool {
  every level in path { not is_ending(level, letters) }
}

// Rule 8: whether `whole` is these messages, up to and including the last one's ending, and then
// `rest`. So each letter is either in one message or still in the text, and they keep their order.
pub spec fn is_split_into(
  whole: [Level],
  messages: [Message],
  rest: [Level],
  letters: [Letter],
) -> Bool {
  spec root_depth = whole.size - rest.size
  root_depth >= 0
    and are_messages_of(messages, whole[..root_depth], letters)
    and (root_depth == 0 or is_ending(whole[root_depth - 1], letters))
    and every i, level in rest {
      level.letter == whole[root_depth + i].letter
        and level.opening == whole[root_depth + i].opening
    }
}
