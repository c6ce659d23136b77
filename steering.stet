// Writing by steering into nested boxes of letters, each sized by how likely it is.
//
// Make a Writer, and call `step` for each frame with the pointer, the time and a function that
// weighs the next letter. It returns the boxes to draw and the text so far. The package reads no
// clock or device, and draws nothing.

pub module

part frame_rules, frame_lemmas

import ./controls { heads_in_within, tie_slack }
import ./layout/letter { Letter }
import ./layout/level { Level }
import ./layout/messages { has_no_ending, is_split_into }
import ./layout/motion { Motion }
import ./layout/scene { Placed, Scene }
import ./layout/shares { Billionths, Shares, is_weight, whole_box }
import ./layout/span { Extent, view_height }
import ./layout/specs/backing_out {
  follow, is_reached, keeps_what_is_still_written, part_after, still_written,
}
import ./layout/specs/new_root
import ./layout/specs/path { ends_path, spelled }
import ./layout/specs/tiling { inner_boxes_are_tiled, is_tiled }
import ./layout/specs/written { written_of }
import ./layout/trail { Start, Trail }
import ./layout/viewport { fraction, is_under_crosshair }
import ./timing { Timing, before_any_step }

pub type Input = controls.Input
pub type Message = messages.Message

pub type Speed = F64 where 0.0 <= it <= 20.0
pub type RestRadius = F64 where 0.0 <= it <= 0.25
pub type OpenHeight = F64 where 0.001 <= it <= 1.0
pub type LongestStep = Duration where 0s < it <= 500ms
pub type TurnWait = Duration where 0s <= it <= 2s
pub type EvenShare = F64 where 0.0 <= it <= 1.0

pub data Options {
  // How many times a second the boxes double in size, when going straight in at full speed.
  speed: Speed = 2.0,

  // A pointer this close to the crosshair, as a fraction of the view, moves nothing.
  rest_radius: RestRadius = 0.04,

  // A box shows its children once it's this tall, as a fraction of the view.
  open_height: OpenHeight = 0.1,

  // A longer gap between steps counts as this long, so that a stall doesn't make the view jump.
  longest_step: LongestStep = 100ms,

  // An axis only slides or backs out once it has stayed this long in a turning stretch, so that it
  // can pass through one on its way to a stop, or back.
  turn_wait: TurnWait = 400ms,

  // This much of a box's room is shared evenly among its letters, and the weights decide the rest.
  // A box keeps the share that it opened with.
  even_share: EvenShare = 0.05,
}

// A box to draw. Its edges are fractions of the view from the top left, cut off at the view's
// sides, and its right edge is always at 1.
pub data LetterBox {
  letter: Text,        // This is empty for the root, which holds the first letters.
  letter_index: Int?,  // Its position in the alphabet, or none for the root.
  depth: Int,          // How many letters have been written once this one has.
  top: F64,
  bottom: F64,
  left: F64,
  is_written: Bool,
  is_ending: Bool = false,  // Whether its letter is an ending.
}

pub data Frame {
  // In the order to draw them: each before its children, and those from the top down.
  boxes: List<LetterBox>,

  // What's been written since the last message that was finished.
  text: Text,

  // The messages that this step finished, oldest first. No other frame has them.
  finished: List<Message> = [],
}

pub type AlphabetError = too_few_letters | empty_letter(index: Int) | repeated_letter(Text)

AlphabetError is Shown {
  fn text(self) -> Text {
    match self {
      :too_few_letters => "an alphabet needs at least two letters"
      :empty_letter(index) => "the letter at index {index} is empty"
      :repeated_letter(letter) => "the letter \"{letter}\" is in the alphabet twice"
    }
  }
}

pub type EndingsError = not_in_alphabet(Text) | only_endings

EndingsError is Shown {
  fn text(self) -> Text {
    match self {
      :not_in_alphabet(ending) => "the ending \"{ending}\" isn't in the alphabet"
      :only_endings => "an alphabet needs a letter that isn't an ending"
    }
  }
}

// These leave out what was being written, since they may end up in a log.
pub type StepError =
  | input_not_finite
  | wrong_weight_count(expected: Int, given: Int)
  | bad_weight(index: Int)

StepError is Shown {
  fn text(self) -> Text {
    match self {
      :input_not_finite => "the position of the pointer or axis isn't a finite number"
      :wrong_weight_count(expected, given) => "expected {expected} weights, but got {given}"
      :bad_weight(index) => "the weight at index {index} is negative or isn't finite"
    }
  }
}

pub type Writer {
  pub options: Options,  // These can be changed between steps.
  trail: Trail,
  timing: Timing = before_any_step,

  // The path where the last step's move left it, before any messages were taken from its start.
  whole_path: ProofOnly<List<Level>> = proof_only([]),
}

// Boxes appear in the order of `letters`. A letter can be any text, such as "é", "\n" or "the".
pub fn Writer.new(letters: [Text], options: Options = Options {}) -> Writer fails AlphabetError {
  claim if succeeds { result.starts_with(letters, []) }

  Writer { options, trail: Trail(checked_alphabet(letters)) }
}

// Makes a writer whose messages are finished by steering into one of `endings`, which are some of
// the letters. What each one means is up to the caller.
pub fn Writer.with_endings(
  letters: [Text],
  endings: [Text],
  options: Options = Options {},
) -> Writer fails AlphabetError | EndingsError {
  claim if succeeds { result.starts_with(letters, endings) }

  var alphabet = checked_alphabet(letters)
  (all_letters, all_endings) = (Set.of(letters), Set.of(endings))
  if endings.first_where(ending => not all_letters.has(ending)) is some(ending) {
    fail EndingsError.not_in_alphabet(ending)
  }

  for edit letter in alphabet { letter.is_ending = all_endings.has(letter.text) }
  if alphabet.all(letter => letter.is_ending) { fail EndingsError.only_endings }

  Writer { options, trail: Trail(alphabet) }
}

spec fn Writer.starts_with(self, letters: [Text], endings: [Text]) -> Bool {
  @trail.path.is_empty()
    and @trail.letters.size == letters.size
    and every i, letter in @trail.letters {
      letter.text == letters[i] and letter.is_ending == endings.has(letters[i])
    }
}

fn checked_alphabet(letters: [Text]) -> List<Letter> fails AlphabetError {
  // A lone letter would fill its parent, and so be written without end.
  if letters.size < 2 { fail :too_few_letters }

  var seen = Set<Text>()
  for index, letter in letters {
    if letter.is_empty() { fail :empty_letter(index) }
    if seen.has(letter) { fail :repeated_letter(letter) }
    seen.add(letter)
  }

  letters.map(text => Letter { text })
}

// Steers by `input` for the time since the last step, and returns what's then in view. `now` can
// count from any starting point. The first step moves nothing, and nor does one that's earlier than
// the last.
//
// `weights_after(text)` says how likely each letter is to follow `text`, in the alphabet's order
// and on any scale. It's called once for each box that opens, and if it fails, so does the step.
// The text is only what comes after the last ending that leads to the box.
//
// A step that heads in, makes the boxes grow and leaves an ending's box filling the view finishes
// the message that leads to it. That box is then the root. A pointer heads in when it's at least as
// far right of the crosshair as it's above or below it, and an axis does from 0.3 to 0.7.
pub fn Writer.step<E>(
  edit self,
  input: Input,
  now: Duration,
  weights_after: fn(Str) -> List<F64> fails E,
) -> Frame fails StepError | E {
  claim if fails { identical(self, old self) }
  claim identical(@options, old @options) and @trail.letters == old @trail.letters

  // Timing, whose rules are the claims of `Timing.after`.
  claim if succeeds {
    @timing == (old @timing).after(input, now, @options.longest_step, @options.turn_wait)
  }

  // The frame.
  claim if succeeds { shows_the_path(result.boxes, @trail.path, @trail.letters) }
  claim if succeeds { result.text == spelled(@trail.path, @trail.letters) }
  claim if succeeds {
    spec moved = (old self).start_after(@movement(input, @timing)).outermost
    @follows_the_move(result.boxes, old @trail.path, moved)
  }

  // Finishing.
  claim if succeeds {
    is_split_into(@whole_path, result.finished, @trail.path, @trail.letters)
  }

  claim if succeeds and not result.finished.is_empty() { may_finish(input, @timing.steering_time) }
  claim if succeeds {
    finishes_what_fills_the_view(result, @trail, input, @movement(input, @timing))
  }

  if not input.is_finite() { fail StepError.input_not_finite }
  timing = @timing.after(input, now, @options.longest_step, @options.turn_wait)
  movement = @movement(input, timing)
  start = @start_after(movement)
  spec moved = start.outermost
  boxes = @lay_out(start, weights_after)
  @timing = timing

  if input.heads_in() and movement.makes_boxes_grow and @trail.is_in_an_ending() {
    frame = finish(edit @trail, boxes)
    spec root_depth = @whole_path.size - @trail.path.size
    proof new_root_keeps_the_places(frame.boxes, boxes, root_depth, @whole_path, moved)
    return frame
  }

  Frame { text: written_text(@trail.text, boxes), boxes }
}

// Lays out the boxes from `start`, moves the trail there, and returns the boxes that are in view.
// This is the last part of a step that can fail.
fn Writer.lay_out<E>(
  edit self,
  take start: Start,
  weights_after: fn(Str) -> List<F64> fails E,
) -> List<LetterBox> fails StepError | E {
  proved require @trail.can_start_from(start)
  claim if fails { identical(self, old self) }
  claim identical(@options, old @options) and @timing == old @timing
  claim @trail.letters == old @trail.letters
  claim if succeeds { shows_the_path(result, @trail.path, @trail.letters) }
  claim if succeeds {
    is_spelled_after(@trail.anchor.depth, result, @trail.path, @trail.letters)
  }

  claim if succeeds {
    @whole_path == @trail.path and @follows_the_move(result, old @trail.path, old start.outermost)
  }

  // The first box is the anchor, and no other fills the view.
  claim if succeeds {
    describes(result[0], @trail.anchor, @trail.letters)
      and (is_filling(result[0]) or result[0].depth == 0)
      and every i in 1..result.size { not is_filling(result[i]) }
  }

  Start { outermost, text, known } = take start
  open_height = in_units(@options.open_height)
  even_share = in_billionths(@options.even_share)
  laid_out = scene.lay_out(outermost, text, known, @trail.letters, open_height, before => {
    checked_shares(weights_after(before), @trail.letters.size, even_share)
  })

  anchor = trail.find_anchor(laid_out.boxes)
  boxes = laid_out.boxes[anchor..].map(box => describe(box, @trail.letters))
  spec placed = laid_out.boxes
  proof keeps_what_is_still_written(@trail.path, laid_out, known, @trail.letters)
  @trail.settle(laid_out)
  proof frame_keeps_the_rules(boxes, placed, anchor, @trail.path, @trail.letters)
  @whole_path = proof_only(@trail.path)
  boxes
}

// Finishes the messages whose endings fill the view, and shows `in_view` from the new root.
fn finish(edit trail: Trail, in_view: [LetterBox]) -> Frame {
  proved require not has_no_ending(trail.path[..trail.anchor.depth], trail.letters)
  proved require shows_the_path(in_view, trail.path, trail.letters),
    in_view[0].depth == trail.anchor.depth

  claim trail.letters == old trail.letters and trail.anchor.span == old trail.anchor.span
  claim is_split_into(old trail.path, result.finished, trail.path, trail.letters)
  claim trail.anchor.depth == old trail.anchor.depth - (old trail.path.size - trail.path.size)
  claim has_no_ending(trail.path[..trail.anchor.depth], trail.letters)
  claim shows_the_path(result.boxes, trail.path, trail.letters)
  claim result.text == spelled(trail.path, trail.letters)

  // No box moves, appears or disappears.
  claim are_renamed(result.boxes, in_view, old trail.path.size - trail.path.size)

  spec earlier = trail
  finished = trail.finish()
  root_depth = in_view[0].depth - trail.anchor.depth
  boxes = in_view.map(box => box.with_root_at(root_depth))
  proof new_root_keeps_the_rules(boxes, in_view, trail, earlier, root_depth)
  Frame { text: written_text(trail.text, boxes), boxes, finished }
}

fn LetterBox.with_root_at(self, root_depth: Int) -> LetterBox {
  if @depth > root_depth { return LetterBox { ..self, depth: @depth - root_depth } }
  LetterBox { ..self, letter: "", letter_index: none, depth: 0, is_ending: false }
}

internal spec fn Writer.letter_count(self) -> Int { @trail.letters.size }

// How a step with this input and timing moves the boxes.
fn Writer.movement(self, input: Input, timing: Timing) -> Motion {
  claim if result.makes_boxes_grow {
    timing.steering_time > 0s and if input is :pointer(x, _) { x > 0.5 }
  }

  doublings = @options.speed * timing.steering_time.float_seconds()
  Motion(input.heading(@options.rest_radius), doublings)
}

// Where to start laying out, once they've moved.
fn Writer.start_after(self, movement: Motion) -> Start {
  @trail.start_at(movement.apply(@trail.anchor.span))
}

fn in_units(height: OpenHeight) -> Int {
  claim result <= view_height

  (height * F64(view_height)).to_int() else panic("it's at most 1")
}

fn in_billionths(share: EvenShare) -> Billionths {
  claim (F64(result) - share * 1e9).abs() < 0.51

  // No float is exactly 0.05, but the default still shares exactly a twentieth. A billionth more or
  // less would shift the edges in the frames of every caller who leaves it alone.
  claim if share == 0.05 { result * 20 == whole_box }

  (share * F64(whole_box)).round().to_int(0, whole_box) else panic("it's at most 1")
}

fn checked_shares(weights: [F64], letter_count: Int, even_share: Billionths) -> Shares {
  claim succeeds
    == (weights.size == letter_count and weights.all(weight => 0.0 <= weight < F64.infinity()))
  claim if succeeds {
    result.count() == letter_count and result.gives_each_letter(even_share)
  }

  if weights.size != letter_count {
    fail StepError.wrong_weight_count(letter_count, weights.size)
  }

  if weights.find_where(weight => not is_weight(weight)) is some(index) {
    fail StepError.bad_weight(index)
  }

  Shares(weights, even_share)
}

fn describe(box: Placed, letters: [Letter]) -> LetterBox {
  claim describes(result, box, letters)

  letter_index: Int? = if box.node.place is :inside(_, letter) { letter } else { none }
  outline = viewport.outline(box.span)

  LetterBox {
    letter: if letter_index is some(index) { letters[index].text } else { "" },
    letter_index,
    depth: box.depth,
    top: outline.top,
    bottom: outline.bottom,
    left: outline.left,
    is_written: viewport.is_written(box.span),
    is_ending: letter_index is some(index) and letters[index].is_ending,
  }
}

// The first box is the anchor, whose text already ends with its letter.
fn written_text(take anchor_text: Text, boxes: [LetterBox]) -> Text {
  claim result == old anchor_text + letters_of(only_written(boxes[1..]))

  for box in boxes[1..] {
    if box.is_written { anchor_text.add(box.letter) }
  }

  anchor_text
}
