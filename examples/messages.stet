// Writes with a pointer that's held still, and handles each message as it's finished.
import steering { Writer }

const letters: List<Text> = ["a", "b", "[speak]", "[discard]"]

// The text never has an ending in it, since each message is weighed from its own start.
fn weights_after(text: Str) -> List<F64> {
  if text.size < 2 { [10.0, 10.0, 1.0, 1.0] } else { [10.0, 10.0, 5.0, 1.0] }
}

fn main() {
  var writer = Writer.with_endings(letters, ["[speak]", "[discard]"])
  for tick in 0..400 {
    frame = writer.step(:pointer(1.0, 0.36), 20ms * tick, weights_after)
    for message in frame.finished {
      if message.ending == "[speak]" { Console.print("Speaking: {message.text}") }
    }
  }
}
