// The caller chooses how much of a box's room is shared evenly.
import fnv
import random
import steering { EvenShare, Frame, Input, LetterBox, Message, Options, StepError, Writer }
import ./helpers { Device, Session, box_toward, repeated }

const letters: List<Text> = ["a", "b", "c", "d"]
const uneven: List<F64> = [4.0, 3.0, 1.0, 0.0]

fn new_session(even_share: EvenShare, weights: [F64] = uneven) -> Session {
  Session(Writer(letters, Options { even_share }), :fixed(weights), 100ms)
}

fn first_letters(frame: Frame) -> List<LetterBox> { frame.boxes.filter(box => box.depth == 1) }

fn letters_inside(frame: Frame, first_letter: Str) -> List<LetterBox> {
  parent = frame.boxes.find_where(box => box.depth == 1 and box.letter == first_letter)
    else panic("that letter is in view")
  rest = frame.boxes[parent + 1..]
  rest[..rest.find_where(box => box.depth == 1) else rest.size].filter(box => box.depth == 2)
}

fn check_edges(boxes: [LetterBox], top: F64, bottoms: [F64]) {
  expect boxes.size == bottoms.size and (boxes[0].top - top).abs() < 1e-6
  for index, box in boxes { expect (box.bottom - bottoms[index]).abs() < 1e-6 }
}

test "by default a twentieth of the room is shared evenly" {
  session = Session(Writer(letters), :fixed(uneven), 100ms)
  check_edges(first_letters(session.frame), 0.0, [0.4875, 0.85625, 0.9875, 1.0])
}

test "the even share divides the boxes at every depth" {
  frame = new_session(0.2).frame
  check_edges(first_letters(frame), 0.0, [0.45, 0.8, 0.95, 1.0])
  check_edges(letters_inside(frame, "a"), 0.0, [0.2025, 0.36, 0.4275, 0.45])
}

test "at an even share of 1, all letters are alike, and the weights are still checked" {
  check_edges(first_letters(new_session(1.0).frame), 0.0, [0.25, 0.5, 0.75, 1.0])
  expect new_session(1.0, [4.0, 3.0, -1.0, 0.0]) fails StepError.bad_weight(2)
}

test "at an even share of 0, the boxes follow the weights" {
  session = new_session(0.0, [4.0, 3.0, 2.0, 1.0])
  check_edges(first_letters(session.frame), 0.0, [0.4, 0.7, 0.9, 1.0])
}

test "a letter with no weight is written as soon as its even share allows" {
  var session = new_session(0.2)
  input = Input.pointer(1.0, 0.99)

  // The crosshair passes over "c" on its way.
  expect session.hold(input, 21) == repeated("", 13) + repeated("c", 5) + repeated("", 3)
  expect session.hold(input, 9) == repeated("d", 8) + ["db"]
}

test "a new even share applies only to the boxes that open afterward, and asks for no weights" {
  var session = new_session(0.2)
  (first, requests) = (session.frame, session.asked.size)
  session.writer.options.even_share = 1.0
  session.step(:pointer(0.5, 0.5))
  expect session.frame == first and session.asked.size == requests

  _ = session.hold(:pointer(1.0, 0.975), 10)
  frame = session.frame
  check_edges(first_letters(frame).filter(box => box.letter == "c"), 0.275, [0.875])
  check_edges(letters_inside(frame, "c"), 0.275, [0.545, 0.755, 0.845, 0.875])
  check_edges(letters_inside(frame, "d")[..2], 0.875, [0.925, 0.975])
}

test "an ending has its even share like any letter" {
  writer = Writer.with_endings(["a", "b", "."], ["."], Options { even_share: 0.3 })
  var session = Session(writer, :fixed([3.0, 1.0, 0.0]), 100ms)
  check_edges(first_letters(session.frame), 0.0, [0.625, 0.9, 1.0])
  input = Input.pointer(1.0, 0.95)
  expect session.hold(input, 16) == repeated("", 9) + repeated("b", 6) + [""]
  expect session.hold(input, 5) == repeated(".", 3) + repeated(".a", 2)
  session.step(input)
  expect session.frame.finished == [Message { text: "", ending: "." }] and session.frame.text == "a"
}

test "at an even share of 0, a step ends and shows every letter, even if one has all the weight" {
  frame = new_session(each(0.0, 1e-300, 1e-9), [1.0, 0.0, 0.0, 0.0]).frame
  check_edges(first_letters(frame), 0.0, [0.99925, 0.9995, 0.99975, 1.0])
  expect frame.boxes.all(box => box.top < box.bottom)
}

// This hand is only good to a hundredth. It keeps an axis out of the turning stretches, where it
// would go in more slowly.
fn coarsely(input: Input) -> Input {
  match input {
    :pointer(x, y) => :pointer(x, (100.0 * y).round() / 100.0)
    :axis(position) => :axis((100.0 * position).round().clamp(30.0, 70.0) / 100.0)
    :absent => :absent
  }
}

test "at an even share of 0, either device can write letters with no weight, and back out of them" {
  weights: List<F64> = each([4.0, 0.0, 3.0, 0.0], [0.0, 0.0, 1.0, 0.0], [1.0, 0.0, 0.0, 0.0])
  (goal, device) = (each("bd", "db"), each(Device.all))
  var session = new_session(0.0, weights)
  session.writer.options.speed = 5.0

  // Each letter is 22 doublings in, and a step makes up to half of one.
  for _ in 0..120 {
    if session.frame.text.starts_with(goal) { break }
    session.step(coarsely(device.aim_at(box_toward(goal, session.frame))))
  }

  expect session.frame.text.starts_with(goal)
  for _ in 0..120 {
    if session.frame.boxes[0].left == 0.5 { break }
    session.step(if device == :axis { :axis(0.875) } else { :pointer(0.0, 0.5) })
  }

  expect session.frame.text == "" and session.frame.boxes[0].left == 0.5
}

// The hashes are of frames that this package gave, so they catch any change to where a box lies.
test "with the default options, every frame matches its recording to the last bit" {
  (count, recorded) =
    each((2, u64(0xc92fb161b846156a)), (4, u64(0x1cabb781e3fda97e)), (27, u64(0xfc51d2c9a89acf44)))
  var writer = Writer(List.filled_by(count, index => "<{index}>"))
  var hand = random.new(1), model = random.new(2), seen = ""
  for tick in 0..300 {
    input = Input.pointer(0.3 + 0.7 * hand.float(), hand.float())
    frame = writer.step(input, 100ms * tick, _ => {
      List.filled_by(count, _ => if model.below(3) == 0 { 0.0 } else { model.float().powi(8) })
    })

    seen.add(frame.text)
    for box in frame.boxes {
      seen.add(" {box.top.bits()} {box.bottom.bits()} {box.left.bits()}")
    }
  }

  expect fnv.hash_64(seen) == recorded
}
