// Steering is the same after 100,000 letters as at the start, with a model that never gives the
// same weights twice.
import random
import steering { Input, LetterBox, Options, Writer }
import ./helpers { Session }

const letters: List<Text> = ["a", "é", "the ", "\n"]
const passage_size = 100_000

// Half a second is then ten doublings, and few boxes are open, so a long passage is soon written.
// With no turn wait, an axis that's somewhere new at each step still slides and backs out.
const hurried = Options {
  speed: 20.0,
  rest_radius: 0.0,
  open_height: 1.0,
  longest_step: 500ms,
  turn_wait: 0s,
}

// These undo each other. Both keep the crosshair on one point, so a letter once written stays so
// until it's backed out of.
const going_in = Input.pointer(1.0, 0.5)
const going_out = Input.pointer(0.0, 0.5)

fn new_session() -> Session {
  var session = Session(Writer(letters, hurried), :random(random.new(1), letters.size), 500ms)
  session.records_requests = false
  session
}

fn Session.innermost(self) -> LetterBox {
  @frame.boxes.last_where(box => box.is_written) else panic("the first box is written")
}

fn is_near(a: LetterBox, b: LetterBox, tolerance: F64) -> Bool {
  a.letter == b.letter
    and a.is_written == b.is_written
    and [a.top - b.top, a.bottom - b.bottom, a.left - b.left].all(gap => gap.abs() < tolerance)
}

test "backing out of a long passage passes every place that it was written through" {
  var session = new_session(), places = List<(Size, LetterBox)>()
  while session.innermost().depth < passage_size {
    places.push((session.frame.text.size, session.innermost()))
    session.step(going_in)
  }

  passage = session.frame.text
  for _, (text_size, box) in reverse places {
    session.step(going_out)
    expect session.frame.text == passage[..text_size]
    expect session.innermost().depth == box.depth and is_near(session.innermost(), box, 1e-9)
  }
}

test "the model is given the whole text so far, to the end of a long passage" {
  var session = new_session()
  session.records_requests = true
  while session.innermost().depth < passage_size {
    depth = session.innermost().depth
    session.asked.clear()
    session.step(going_in)

    // A box beside the crosshair may open too, and the rest are those of the new letters.
    on_the_way = session.asked.filter(text => session.frame.text.starts_with(text))
    expect on_the_way.size == session.innermost().depth - depth
    expect on_the_way.last() == session.frame.text
  }
}

// In one step, makes the largest box that isn't written and is wholly in view 1.5 views tall, in
// the view's middle. After that the view holds nothing but that box and its children.
fn Session.enter_a_box(edit self) {
  whole = @frame.boxes.filter(box => not box.is_written and 0.0 < box.top and box.bottom < 1.0)
  box = whole.min_by(box => box.left) else panic("some box is wholly in view")
  scale = 1.5 / (box.bottom - box.top)
  fixed_point = (scale * box.top + 0.25) / (scale - 1.0)
  forward = scale.log2() / 10.0
  @step(:pointer(0.5 + forward / 2.0, 0.5 + forward * (fixed_point - 0.5)))
}

// Writes a word that leaves the view in the same place among the same boxes, whatever came before.
fn Session.write_landmark(edit self) {
  @model = :random(random.new(2), letters.size)
  for _ in 0..12 { @enter_a_box() }
}

test "the same steering shows the same frames at the end of a long passage as at its start" {
  var early = new_session(), late = new_session()
  while late.innermost().depth < passage_size { late.step(going_in) }
  early.write_landmark()
  late.write_landmark()
  lead = late.innermost().depth - early.innermost().depth

  var hand = random.new(4)
  for _ in 0..30 {
    var first = copy early, second = copy late
    for _ in 0..40 {
      input: Input = if hand.below(2) == 0 {
        :pointer(hand.float(), hand.float())
      } else {
        :axis(hand.float())
      }

      first.step(input, 20ms)
      second.step(input, 20ms)
      expect first.frame.boxes.size == second.frame.boxes.size
      for index, box in first.frame.boxes {
        twin = second.frame.boxes[index]
        expect twin.depth == box.depth + lead and is_near(twin, box, 1e-9)
      }
    }
  }
}
