// What the page keeps of the messages that have been finished.
import steering { Message }
import ./english

pub data History {
  said: List<Text> = [],  // Oldest first.
  letter_count: Int = 0,  // Of every message and its ending, even one that was discarded.
}

pub fn History.add(edit self, message: Message) {
  if message.ending == english.done and not message.text.is_empty() { @said.push(message.text) }
  @letter_count += message.text.char_count() + 1
}
