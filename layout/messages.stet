// The messages that a path spells, which are the stretches of it between endings.
import ./letter { Letter }
import ./trail { Level }

pub data Message {
  text: Text,    // This leaves out the ending, and may be empty.
  ending: Text,  // The letter that finished it.
}

// One message for each ending along `levels`, oldest first, and the depth of the last ending's box.
pub fn messages_along(levels: [Level], letters: [Letter]) -> (List<Message>, Size) {
  var messages = List<Message>(), text = "", depth = 0
  for index, level in levels {
    letter = letters[level.letter]
    if letter.is_ending {
      messages.push(Message { text, ending: letter.text })
      (text, depth) = ("", index + 1)
    } else {
      text.add(letter.text)
    }
  }

  (messages, depth)
}
