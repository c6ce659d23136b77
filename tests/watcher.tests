// Drives a Writer as a caller would, and checks the rules on every frame from what it returns.
import steering { Frame, Input, LetterBox, Options, Writer }
import ./steered { Move, steered }

const alphabet = "abcd"
const doublings = 0.5  // In each step, at full speed.

pub type Model =
  | even
  | by_text  // The weights depend on the text, and some are zero.
  | fickle   // They're different every time that they're asked for.
  | certain  // They're all on "c".

fn weights_of(model: Model, text: Str, request: Int) -> List<F64> {
  seed = match model {
    :even => return [1.0, 1.0, 1.0, 1.0]
    :certain => return [0.0, 0.0, 1.0, 0.0]
    :by_text => text.size * 31 + text.last_bytes(3).bytes.sum(byte => Int(byte) * Int(byte))
    :fickle => request
  }

  List.filled_by(alphabet.size, letter => F64((seed * (letter + 3) + letter) % 7))
}

// A box, and the text that it stands for.
pub data Named { text: Text, box: LetterBox }

pub data Watcher {
  writer: Writer,
  model: Model,
  now: Duration = 0s,
  requests: Int = 0,
  text: Text = "",
  boxes: List<Named> = [],
}

pub fn Watcher.new(model: Model) -> Watcher {
  options = Options { speed: doublings * 10.0, rest_radius: 0.0, open_height: 0.25 }
  var watcher = Watcher { writer: Writer(alphabet.char_list().map(c => "{c}"), options), model }
  watcher.step(:absent)
  watcher
}

pub fn Watcher.step(edit self, input: Input) {
  @now += 100ms
  var requests = @requests
  model = @model
  frame = @writer.step(input, @now, text => {
    requests += 1
    weights_of(model, text, requests)
  })

  boxes = name_boxes(frame)
  check_nesting(boxes, model)
  check_text(boxes, frame.text)
  if not @boxes.is_empty() {
    check_movement(@boxes, boxes, steered(input, 0.0, doublings))
  }

  (@requests, @boxes, @text) = (requests, boxes, frame.text)
}

fn name_boxes(frame: Frame) -> List<Named> {
  var text: Text = frame.text[..frame.boxes[0].depth]
  frame.boxes.map(box => {
    text.truncate(box.depth - box.letter.size)
    text.add(box.letter)
    Named { text, box }
  })
}

fn children_of(boxes: [Named], parent: Int) -> List<LetterBox> {
  depth = boxes[parent].box.depth
  rest = boxes[parent + 1..]
  inside = rest[..rest.find_where(named => named.box.depth <= depth) else rest.size]
  inside.filter(named => named.box.depth == depth + 1).map(named => named.box)
}

// This is the box's whole height, even if it's cut off, up to twice the view's.
fn height(box: LetterBox) -> F64 { 2.0 * (1.0 - box.left) }

fn check_nesting(boxes: [Named], model: Model) {
  expect boxes[0].box.top == 0.0 and boxes[0].box.bottom == 1.0
  expect boxes[0].box.left == 0.0 or boxes[0].box.depth == 0

  for index, named in boxes {
    parent = named.box
    children = children_of(boxes, index)
    expect children.is_empty() == (height(parent) < 0.25)
    if children.is_empty() { continue }

    // Only the side of the view can hide the first letters or the last.
    first = children[0].letter_index else panic("only the root has no letter")
    expect first == 0 or parent.top == 0.0
    expect first + children.size == alphabet.size or parent.bottom == 1.0

    var edge = parent.top
    for offset, child in children {
      letter = first + offset
      expect child.letter_index == letter and child.letter == alphabet[letter..letter + 1]
      expect child.top == edge and child.bottom > edge
      edge = child.bottom
      if parent.left > 0.0 {
        check_share(height(child) / height(parent), model, named.text, letter)
      }
    }

    expect edge == parent.bottom
  }
}

fn check_share(share: F64, model: Model, text: Str, letter: Int) {
  expect share > 0.05 / 4.0 - 1e-9
  if model == :fickle { return }

  weights = weights_of(model, text, 0)
  sum = weights[0] + weights[1] + weights[2] + weights[3]
  expect (share - (0.95 * weights[letter] / sum + 0.05 / 4.0)).abs() < 1e-8
}

fn check_text(boxes: [Named], text: Str) {
  for named in boxes {
    box = named.box
    expect box.is_written == (box.top <= 0.5 < box.bottom and box.left <= 0.5)
    expect box.is_written == text.starts_with(named.text)
  }

  expect boxes.any(named => named.text == text)
}

// Every box that's in both frames has gone where it was steered, or as far as the root allows.
fn check_movement(before: [Named], after: [Named], wanted: Move) {
  earlier = Map.of(before, named => (named.text, named.box))
  pairs = after.filter_map(named => earlier.get(named.text).map(was => (was, named.box)))
  expect not pairs.is_empty()

  allowed = allowed_move(wanted, pairs, after)
  for (was, box) in pairs {
    for (from, to) in [(was.top, box.top), (was.bottom, box.bottom)] {
      expect (to - from).abs() < (2.0).pow(doublings) - 1.0 + 1e-9
      if 0.0 < from < 1.0 { expect (to - allowed.of(from).clamp(0.0, 1.0)).abs() < 1e-9 }
    }

    if was.left > 0.0 {
      expect (height(box) - min(height(was) * allowed.scale, 2.0)).abs() < 1e-9
    }
  }
}

// A move may differ from what was wanted only if it ends exactly against the root's edge, and what
// was wanted would have gone past that edge.
fn allowed_move(wanted: Move, pairs: [(LetterBox, LetterBox)], after: [Named]) -> Move {
  topmost = after.last_where(named => named.box.top == 0.0) else panic("the first box is there")
  is_at_top = is_whole_run(topmost, "a")
  is_at_bottom = is_whole_run(after[after.size - 1], "d")
  if not is_at_top and not is_at_bottom { return wanted }

  measurable = pairs.filter(((was, box)) => real_top(was) is not none and real_top(box) is not none)
  (was, box) = measurable.min_by(((was, _)) => was.left) else return wanted
  (from, to) = (real_top(was) else panic("it's known"), real_top(box) else panic("it's known"))

  // The root can't shrink any further.
  if is_at_top and is_at_bottom {
    scale = height(box) / height(was)
    expect scale > wanted.scale - 1e-9
    return Move { scale, shift: to - from * scale }
  }

  held_back = to - wanted.of(from)
  expect if is_at_top { held_back < 1e-9 } else { held_back > -1e-9 }
  Move { ..wanted, shift: wanted.shift + held_back }
}

// Whether a box is wholly in view, and its text is only this letter. If that's the first letter or
// the last, the box shares an edge with the root.
fn is_whole_run(named: Named, letter: Str) -> Bool {
  box = named.box
  box.bottom - box.top == height(box) and named.text == letter.repeat(box.depth)
}

// Where the box's top is, even if that's above the view, when the frame shows enough to tell.
fn real_top(box: LetterBox) -> F64? {
  if box.left == 0.0 { return none }
  if box.top > 0.0 { box.top } else if box.bottom < 1.0 { box.bottom - height(box) } else { none }
}
