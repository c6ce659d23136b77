// Drives a Writer as a caller would, and checks the rules on every frame from what it returns.
import steering { Frame, Input, LetterBox, Message, Options, Writer }
import ./helpers { even, sure_of }
import ./steered { Move, Step, doublings_in_last, steered }

// Within each of these no letter begins or ends another, so a text names just one box.
pub type Alphabet = four | two | mixed | english

pub fn letters_of(alphabet: Alphabet) -> List<Text> {
  match alphabet {
    :four => ["a", "b", "c", "d"]
    :two => ["1", "0"]
    :mixed => ["é", "the ", "\n", "👩‍🚀", "to", "字", "è"]
    :english => "abcdefghijklmnopqrstuvwxyz ".char_list().map(c => "{c}")
  }
}

// A step of 100ms is half a doubling.
const usual_options = Options { speed: 5.0, rest_radius: 0.0, open_height: 0.25 }

pub type Model =
  | even
  | by_text  // The weights depend on the text, and some are zero.
  | fickle   // They're different every time that they're asked for.
  | certain  // They're all on the middle letter.

fn weights_of(model: Model, count: Int, text: Str, request: Int) -> List<F64> {
  seed = match model {
    :even => return even(count)
    :certain => return sure_of(count / 2, count)
    :by_text => text.size * 31 + text.last_bytes(3).bytes.sum(byte => Int(byte) * Int(byte))
    :fickle => request
  }

  List.filled_by(count, letter => F64((seed * (letter + 3) + letter) % 7))
}

// A box, and the text that it stands for.
pub data Named { text: Text, box: LetterBox }

pub data Watcher {
  writer: Writer,
  letters: List<Text>,
  endings: List<Text>,
  model: Model,
  now: Duration = 0s,
  steps: List<Step> = [],
  requests: Int = 0,
  answers: Map<Text, Answer> = Map(),  // The latest for each box.
  text: Text = "",
  boxes: List<Named> = [],
  delivered: List<Message> = [],
}

pub fn Watcher.new(model: Model, alphabet: Alphabet = :four, endings: [Text] = []) -> Watcher {
  letters = letters_of(alphabet)
  writer = if endings.is_empty() {
    Writer(letters, usual_options)
  } else {
    Writer.with_endings(letters, endings, usual_options)
  }

  var watcher = Watcher { writer, letters, endings, model }
  watcher.step(:absent)
  watcher
}

pub fn Watcher.step(edit self, input: Input, time: Duration = 100ms) {
  @now += time
  @steps.push(Step(input, time, @writer.options))
  var asked = List<Request>()
  frame = @writer.step(input, @now, text => {
    @requests += 1
    weights = weights_of(@model, @letters.size, text, @requests)
    asked.push(Request { text, weights })
    weights
  })

  // Finishing changes only the boxes' names, so every other rule is checked under their old ones.
  whole = @as_if_unfinished(frame)
  boxes = name_boxes(whole)
  @check_requests(boxes, asked)
  @check_nesting(boxes)
  check_text(boxes, whole.text)
  if not @boxes.is_empty() { @check_movement(boxes, input) }
  @check_finishing(boxes, input, frame.finished)

  (@boxes, @text) = (name_boxes(frame), frame.text)
  @delivered.extend(frame.finished)
  if not frame.finished.is_empty() { @rename_answers(whole_text(frame.finished)) }
}

data Request { text: Text, weights: List<F64> }

// The weights that were given for a box, and the even share of that step.
pub data Answer { weights: List<F64>, even_share: F64 }

fn whole_text(messages: [Message]) -> Text {
  messages.map(message => message.text + message.ending).join("")
}

// The frame as it would be seen from the root that the step began with.
fn Watcher.as_if_unfinished(self, frame: Frame) -> Frame {
  root = frame.boxes[0]
  expect (root.depth == 0) == (root.letter_index is none)
    and (root.depth == 0) == (root.letter == "")
  expect root.depth > 0 or not root.is_ending
  last = frame.finished.last() else return frame

  said = whole_text(frame.finished)
  count = split_letters(said, @letters).size
  var boxes = frame.boxes.map(box => LetterBox { ..box, depth: box.depth + count })
  if root.depth == 0 {
    boxes[0].letter = last.ending
    boxes[0].letter_index = @letters.find(last.ending)
    boxes[0].is_ending = true
  }

  Frame { boxes, text: said + frame.text }
}

fn Watcher.rename_answers(edit self, said: Str) {
  var kept = Map<Text, Answer>()
  for text, answer in @answers {
    if text.strip_prefix(said) is some(rest) { kept[rest] = answer }
  }

  @answers = kept
}

// The messages that a text's endings close, and what's left after them.
fn Watcher.split_messages(self, text: Str) -> (List<Message>, Text) {
  if @endings.is_empty() { return ([], text) }

  var messages = List<Message>(), rest = ""
  for letter in split_letters(text, @letters) {
    if @endings.has(letter) {
      messages.push(Message { text: replace(edit rest, ""), ending: letter })
    } else {
      rest.add(letter)
    }
  }

  (messages, rest)
}

// The boxes that fill the view are the first one and those around it.
fn Watcher.check_finishing(self, boxes: [Named], input: Input, finished: [Message]) {
  for index, named in boxes {
    box = named.box
    expect box.is_ending == @endings.has(box.letter)
    expect index == 0 or box.top > 0.0 or box.bottom < 1.0 or box.left > 0.0
  }

  // These are the moves of the steps that head in and make the boxes grow.
  move = steered(input, @writer.options.rest_radius, doublings_in_last(@steps, @writer.options))
  if move.grows_around_a_place_in_view() {
    expect finished == @split_messages(boxes[0].text).0
  } else {
    expect finished.is_empty()
  }
}

// The first box's text is the frame's, less the letters of the written boxes inside it.
fn name_boxes(frame: Frame) -> List<Named> {
  inner_size = frame.boxes[1..].sum(box => if box.is_written { box.letter.size } else { 0 })
  var path: List<Text> = [frame.text[..frame.text.size - inner_size]]
  expect path[0].ends_with(frame.boxes[0].letter)

  var named: List<Named> = [Named { text: path[0], box: frame.boxes[0] }]
  for box in frame.boxes[1..] {
    level = box.depth - frame.boxes[0].depth
    text = path[level - 1] + box.letter
    path.truncate(level)
    path.push(text)
    named.push(Named { text, box })
  }

  named
}

fn children_of(boxes: [Named], parent: Int) -> List<LetterBox> {
  depth = boxes[parent].box.depth
  rest = boxes[parent + 1..]
  inside = rest[..rest.find_where(named => named.box.depth <= depth) else rest.size]
  inside.filter(named => named.box.depth == depth + 1).map(named => named.box)
}

// This is the box's whole height, even if it's cut off, up to twice the view's.
fn height(box: LetterBox) -> F64 { 2.0 * (1.0 - box.left) }

fn Watcher.check_nesting(self, boxes: [Named]) {
  expect boxes[0].box.top == 0.0 and boxes[0].box.bottom == 1.0
  expect boxes[0].box.left == 0.0 or boxes[0].box.depth == 0

  for index, named in boxes {
    parent = named.box
    children = children_of(boxes, index)
    expect children.is_empty() == (height(parent) < @writer.options.open_height)
    if children.is_empty() { continue }

    // Only the side of the view can hide the first letters or the last.
    first = children[0].letter_index else panic("only the root has no letter")
    expect first == 0 or parent.top == 0.0
    expect first + children.size == @letters.size or parent.bottom == 1.0

    answer = @answers.get(named.text) else panic("an open box has been asked about")
    var edge = parent.top
    for offset, child in children {
      letter = first + offset
      expect child.letter_index == letter and child.letter == @letters[letter]
      expect child.top == edge and child.bottom > edge
      edge = child.bottom
      if parent.left > 0.0 { check_share(height(child) / height(parent), answer, letter) }
    }

    expect edge == parent.bottom
    check_order(children, answer.weights[first..])
  }
}

fn check_share(share: F64, answer: Answer, letter: Int) {
  (weights, equal_part) = (answer.weights, 1.0 / F64(answer.weights.size))
  var sum = 0.0
  for weight in weights { sum += weight }

  // These are the two limits in README.md. No model here is nearly sure without being quite sure.
  var even_share = answer.even_share
  if weights.has(0.0) { even_share = max(even_share, 1e-6) }
  if weights.count(weight => weight > 0.0) == 1 { even_share = max(even_share, 0.001) }

  expect share > even_share * equal_part - 1e-9
  likelihood = if sum == 0.0 { equal_part } else { weights[letter] / sum }
  expect (share - ((1.0 - even_share) * likelihood + even_share * equal_part)).abs() < 1e-8
}

// A likelier letter is never shorter, by more than the one unit that rounding an edge may take.
fn check_order(children: [LetterBox], weights: [F64]) {
  by_weight = List
    .filled_by(children.size, index => (weights[index], height(children[index])))
    .sorted_by(pair => pair)
  for index in 1..by_weight.size {
    expect by_weight[index].1 >= by_weight[index - 1].1 - 1.0 / F64(1 << 48)
  }
}

fn check_text(boxes: [Named], text: Str) {
  for named in boxes {
    box = named.box
    expect box.is_written == (box.top <= 0.5 < box.bottom and box.left <= 0.5)
    expect box.is_written == text.starts_with(named.text)
  }

  expect boxes.any(named => named.text == text)
}

// Weights are asked for once for each box that opens, and never for one that stays open. Boxes in
// different messages can have the same text, so only the order tells which answer is whose.
fn Watcher.check_requests(edit self, after: [Named], asked: [Request]) {
  var opened = List<Text>(), outer = after[0].text
  while @letters.first_where(letter => outer.ends_with(letter)) is some(letter) {
    outer.truncate(outer.size - letter.size)
    if is_open(@boxes, outer) { break }
    opened.insert(0, outer)
  }

  for named in after {
    if height(named.box) >= @writer.options.open_height and not is_open(@boxes, named.text) {
      opened.push(named.text)
    }
  }

  expect asked.map(request => request.text) == opened.map(text => @split_messages(text).1)
  for index, text in opened {
    @answers[text] = Answer {
      weights: asked[index].weights,
      even_share: @writer.options.even_share,
    }
  }
}

// The boxes around the first one are open too, though a frame leaves them out.
fn is_open(boxes: [Named], text: Str) -> Bool {
  boxes.any(named => named.text.size > text.size and named.text.starts_with(text))
}

// Every box that's in both frames has gone where it was steered, or as far as the root allows.
fn Watcher.check_movement(self, after: [Named], input: Input) {
  earlier = Map.of(@boxes, named => (named.text, named.box))
  pairs = after.filter_map(named => earlier.get(named.text).map(was => (was, named.box)))
  doublings = doublings_in_last(@steps, @writer.options)

  // Only a long step can leave every box behind, and then the letters have to be counted afresh.
  if pairs.is_empty() {
    expect doublings > 0.5
    expect after[0].box.depth == split_letters(after[0].text, @letters).size
  }

  wanted = steered(input, @writer.options.rest_radius, doublings)
  known = allowed_move(wanted, pairs, after, @letters)

  // After a long step, or if only large boxes are open, the two frames may share no edge.
  expect known is not none or doublings > 0.5 or @writer.options.open_height > 0.25
  for (was, box) in pairs {
    expect box.depth == was.depth and box.letter_index == was.letter_index
    for (from, to) in [(was.top, box.top), (was.bottom, box.bottom)] {
      expect (to - from).abs() < (2.0).pow(doublings) - 1.0 + 1e-9
    }

    allowed = known else continue
    for (from, to) in [(was.top, box.top), (was.bottom, box.bottom)] {
      if 0.0 < from < 1.0 { expect (to - allowed.of(from).clamp(0.0, 1.0)).abs() < 1e-9 }
    }

    if was.left > 0.0 {
      expect (height(box) - min(height(was) * allowed.scale, 2.0)).abs() < 1e-9
    }
  }
}

// A move may differ from what was wanted only if it ends exactly against the root's edge, and what
// was wanted would have gone past that edge. This is none if the frames don't show how far it was.
fn allowed_move(
  wanted: Move,
  pairs: [(LetterBox, LetterBox)],
  after: [Named],
  letters: [Text],
) -> Move? {
  topmost = after.last_where(named => named.box.top == 0.0) else panic("the first box is there")
  is_at_top = is_whole_run(topmost, letters[0])
  is_at_bottom = is_whole_run(after[after.size - 1], letters[letters.size - 1])
  if not is_at_top and not is_at_bottom { return wanted }

  measurable = pairs.filter(((was, box)) => real_top(was) is not none and real_top(box) is not none)
  (was, box) = try measurable.min_by(((was, _)) => was.left)
  (from, to) = (real_top(was) else panic("it's known"), real_top(box) else panic("it's known"))

  // The root can't shrink any further.
  if is_at_top and is_at_bottom {
    scale = height(box) / height(was)
    expect scale > wanted.scale - 1e-9
    return Move { scale, shift: to - from * scale }
  }

  held_back = to - wanted.of(from)
  expect if is_at_top { held_back < 1e-9 } else { held_back > -1e-9 }
  Move { ..wanted, shift: wanted.shift + held_back }
}

// Whether a box is wholly in view, and its text is only this letter. If that's the first letter or
// the last, the box shares an edge with the root.
fn is_whole_run(named: Named, letter: Str) -> Bool {
  box = named.box
  box.bottom - box.top == height(box) and named.text == letter.repeat(box.depth)
}

// Where the box's top is, even if that's above the view, when the frame shows enough to tell.
fn real_top(box: LetterBox) -> F64? {
  if box.left == 0.0 { return none }
  if box.top > 0.0 { box.top } else if box.bottom < 1.0 { box.bottom - height(box) } else { none }
}

fn split_letters(text: Str, letters: [Text]) -> List<Text> {
  var found = List<Text>(), at = 0
  while at < text.size {
    letter = letters.first_where(letter => text[at..].starts_with(letter))
      else panic("the text is made of letters")
    found.push(letter)
    at += letter.size
  }

  found
}
