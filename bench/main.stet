// Times a step as the text grows: in ordinary writing, and in the worst case, a run of the
// alphabet's first letter.
import steering { Frame, Input, Options, Writer }

const letters: List<Text> = "abcdefghijklmnopqrstuvwxyz ".char_list().map(c => "{c}")

fn even(_text: Str) -> List<F64> { List.filled(letters.size, 1.0) }

// Stays on the line between "m" and "n", which writes "naaaaa…".
fn along_the_line(frame: Frame) -> Input {
  n = frame.boxes.first_where(box => box.depth == 1 and box.letter == "n")
  :pointer(1.0, n?.top else panic("the line stays in view"))
}

fn report(title: Str, sizes: [Int], steer: fn(Frame) -> Input) {
  var writer = Writer(letters, Options { speed: 20.0 }), now = 0s
  var frame = writer.step(:absent, now, even)
  for size in sizes {
    while frame.text.size < size {
      now += 100ms
      frame = writer.step(steer(frame), now, even)
    }

    start = Clock.monotonic()
    for _ in 0..100 {
      now += 1ms
      frame = writer.step(steer(frame), now, even)
    }

    each_step = (Clock.monotonic() - start) / 100
    Console.print(
      "{title}, {size} letters: {each_step.micros()} µs a step, {frame.boxes.size} boxes"
    )
  }
}

fn main() {
  report("ordinary", [100, 10_000, 100_000], _ => :pointer(1.0, 0.4))
  report("one run", [10, 100, 1000, 2000], along_the_line)
}
