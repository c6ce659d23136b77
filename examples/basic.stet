// Writes with a pointer that's held still, and then backs out. Run it to see the text change.
import steering { Input, Writer }

const letters: List<Text> = ["a", "b", "n"]

// How likely "a", "b" and "n" are to come next.
fn weights_after(text: Str) -> List<F64> {
  if text.is_empty() { return [1.0, 8.0, 1.0] }
  if text.ends_with("a") { [1.0, 1.0, 8.0] } else { [8.0, 1.0, 1.0] }
}

fn main() {
  var writer = Writer(letters), shown = ""
  for tick in 0..120 {
    input: Input = if tick < 60 { :pointer(1.0, 0.55) } else { :pointer(0.0, 0.5) }
    frame = writer.step(input, 20ms * tick, weights_after)

    // A real program would draw frame.boxes here.
    if frame.text != shown { Console.print("[{frame.text}]") }
    shown = frame.text
  }
}
