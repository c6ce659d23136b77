// A very small model of English. A real program would learn from far more text, and from its user.

const alphabet = "abcdefghijklmnopqrstuvwxyz .,'?"

// An ending is part of the text until it's finished, where the brackets set it apart.
pub const done = "[Done]"
pub const clear = "[Clear]"
pub const endings: List<Text> = [done, clear]
pub const letters: List<Text> = alphabet.char_list().map(letter => "{letter}") + endings

// An ending's weight, next to that of all the other letters. This is just enough for its label to
// show, since steering on into an ending by mistake can't be undone.
const ending_weight = 0.025
const done_weight_after_a_sentence = 0.25

const sample = """
  . hello, how are you today? i am well, thank you. i would like a cup of tea, please. could you
  open the window? it is a little too warm in here. what time is it? i think that we should go out
  for a walk this afternoon, if the weather is good. thank you for coming to see me. please tell me
  what you have been doing. i don't know, but i will find out. yes, that is just what i was going
  to say. no, not now, maybe later. can you help me with this? i need my glasses, and the book that
  is on the table. i love you. good morning. good night. when are the children coming home? let's
  have something to eat, and then watch a film. that was very kind of you. i'm quite tired, so i
  want to rest for a while. where did you put the letter? hello there, it's good to hear from you.
  """.replace("\n", " ")

const longest_context = 4

pub fn weights_after(text: Str) -> List<F64> {
  weights = letter_weights(text)
  var total = 0.0
  for weight in weights { total += weight }

  ends_a_sentence = text.ends_with(".") or text.ends_with("?")
  done_weight = if ends_a_sentence { done_weight_after_a_sentence } else { ending_weight }
  weights + [total * done_weight, total * ending_weight]
}

// Blends what follows each suffix of `text` in the sample, from the empty one to the longest. A
// suffix that's rare there counts for less.
fn letter_weights(text: Str) -> List<F64> {
  context = ". {text.last_bytes(longest_context)}"
  var weights = List.filled(alphabet.size, 0.0)
  for size in 0..=min(longest_context, context.size) {
    followers = letters_after(context.last_bytes(size))
    for index in followers { weights[index] += 1.0 / F64(followers.size + 2) }
  }

  weights
}

fn letters_after(suffix: Str) -> List<Int> {
  var followers = List<Int>()
  for at in suffix.size..sample.size {
    if sample[..at].ends_with(suffix) {
      followers.push(alphabet.find(sample[at]) else panic("the sample keeps to the alphabet"))
    }
  }

  followers
}
