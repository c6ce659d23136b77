// Times a step as the text grows: in ordinary writing, with a model that's sure of the next letter,
// and in the worst case, along the line between two boxes. Then times it as messages are finished.
import steering { Frame, Input, Options, Writer }

const letters: List<Text> = "abcdefghijklmnopqrstuvwxyz ".char_list().map(c => "{c}")

const even = List.filled(letters.size, 1.0)
const sure_of_a = List.filled_by(letters.size, letter => if letter == 0 { 1.0 } else { 0.0 })

// Stays on the line between "m" and "n", which writes "naaaaa…".
fn along_the_line(frame: Frame) -> Input {
  n = frame.boxes.first_where(box => box.depth == 1 and box.letter == "n")
  :pointer(1.0, n?.top else panic("the line stays in view"))
}

fn report(title: Str, sizes: [Int], weights: [F64], steer: fn(Frame) -> Input) {
  var writer = Writer(letters, Options { speed: 20.0 }), now = 0s
  var frame = writer.step(:absent, now, _ => weights)
  for size in sizes {
    while frame.text.size < size {
      now += 100ms
      frame = writer.step(steer(frame), now, _ => weights)
    }

    start = Clock.monotonic()
    for _ in 0..100 {
      now += 1ms
      frame = writer.step(steer(frame), now, _ => weights)
    }

    each_step = (Clock.monotonic() - start) / 100
    Console.print(
      "{title}, {size} letters: {each_step.micros()} µs a step, {frame.boxes.size} boxes"
    )
  }
}

// A space ends a message, so one is finished every 27 letters or so.
fn report_messages(counts: [Int]) {
  var writer = Writer.with_endings(letters, [" "], Options { speed: 20.0 })
  var now = 0s, finished = 0
  for count in counts {
    var steps = 0
    start = Clock.monotonic()
    while finished < count {
      (now, steps) = (now + 100ms, steps + 1)
      finished += writer.step(:pointer(1.0, 0.4), now, _ => even).finished.size
    }

    each_step = (Clock.monotonic() - start) / steps
    Console.print("up to {count} messages: {each_step.micros()} µs a step")
  }
}

fn main() {
  report("ordinary", [100, 10_000, 100_000], even, _ => :pointer(1.0, 0.4))
  report("sure, in a corner", [100, 10_000, 100_000], sure_of_a, _ => :pointer(0.9, 0.0))
  report("along a line", [10, 100, 1000, 2000], even, along_the_line)
  report_messages([100, 1000, 10_000])
}
