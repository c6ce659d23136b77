// A letter of the alphabet. An ending is one whose box holds the next message.
pub data Letter { text: Text, is_ending: Bool = false } where text.size > 0
