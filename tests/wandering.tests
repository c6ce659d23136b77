import random
import steering { Input, Options }
import ./watcher { Alphabet, Model, Watcher, letters_of }

type Tenths = Int where 0 <= it <= 10
type Hundredths = Int where 0 <= it <= 100
type Control = pointer(Tenths, Tenths) | forward(Tenths) | axis(Hundredths) | absent
type StepCount = Int where 1 <= it <= 12
type Journey = List<(Control, StepCount)> where it.size <= 16

fn input_of(control: Control) -> Input {
  match control {
    :pointer(x, y) => :pointer(F64(x) / 10.0, F64(y) / 10.0)
    :forward(y) => :pointer(1.0, F64(y) / 10.0)
    :axis(position) => :axis(F64(position) / 100.0)
    :absent => :absent
  }
}

test "the rules hold wherever the writer goes, and there's always a way back" (
  model: Model,
  journey: Journey,
) {
  var watcher = Watcher(model), steps = 0
  for (control, count) in journey {
    for _ in 0..count { watcher.step(input_of(control)) }
    steps += count
  }

  // Going straight back at full speed undoes any zoom in as many steps.
  for _ in 0..=steps { watcher.step(:pointer(0.0, 0.5)) }
  expect watcher.text == "" and watcher.boxes[0].box.left == 0.5
}

table Pace | speed: F64 {
  still    | 0.0
  slow     | 0.3
  usual    | 2.0
  brisk    | 7.0
  fastest  | 20.0
}

table Hand | rest_radius: F64 {
  steady   | 0.0
  usual    | 0.04
  shaky    | 0.25
}

table Detail | open_height: F64 {
  fine       | 0.03
  usual      | 0.1
  coarse     | 0.6
  least      | 1.0
}

table Patience | longest_step: Duration {
  short        | 10ms
  usual        | 100ms
  long         | 500ms
}

table Wait | turn_wait: Duration {
  off      | 0s
  short    | 25ms
  usual    | 400ms
  longest  | 2s
}

table Evenness | even_share: F64 {
  zero         | 0.0
  usual        | 0.05
  half         | 0.5
  high         | 0.9
  whole        | 1.0
}

table Gap  | time: Duration {
  smooth   | 16ms
  slow     | 90ms
  stall    | 1h
  repeat   | 0s
  set_back | -2s
}

data Leg {
  pace: Pace,
  hand: Hand,
  detail: Detail,
  patience: Patience,
  wait: Wait,
  evenness: Evenness,
  control: Control,
  gaps: Gaps,
}

type Gaps = List<Gap> where it.size <= 5
type Legs = List<Leg> where it.size <= 8

fn travel(edit watcher: Watcher, leg: Leg) {
  // At 0 a model that's sure of the next letter nests thousands of boxes, which is too many to
  // watch. even_share.tests steers through those.
  may_be_sure = watcher.model == :certain or watcher.letters.size == 2
  evenness = if may_be_sure and leg.evenness == :zero { Evenness.usual } else { leg.evenness }

  watcher.writer.options = Options {
    speed: leg.pace.speed,
    rest_radius: leg.hand.rest_radius,
    open_height: leg.detail.open_height,
    longest_step: leg.patience.longest_step,
    turn_wait: leg.wait.turn_wait,
    even_share: evenness.even_share,
  }

  for gap in leg.gaps { watcher.step(input_of(leg.control), gap.time) }
}

test "the rules hold for any alphabet and options, and however the frames are timed" (
  alphabet: Alphabet,
  model: Model,
  lead_in: StepCount,
  legs: Legs,
) {
  var watcher = Watcher(model, alphabet)
  for _ in 1..lead_in { watcher.step(:pointer(1.0, 0.45)) }
  for leg in legs { travel(edit watcher, leg) }

  // This is ten doublings a step, which no step above exceeds.
  watcher.writer.options = Options { speed: 20.0, longest_step: 500ms }
  for _ in 0..=legs.sum(leg => leg.gaps.size) { watcher.step(:pointer(0.0, 0.5), 500ms) }
  expect watcher.text == "" and watcher.boxes[0].box.left == 0.5
}

// Generated journeys are mostly short and slow, so these are long and have every kind of leg.
test "the rules hold on long journeys with each alphabet and model" {
  (alphabet, model) = (each(Alphabet.all), each(Model.all))
  var watcher = Watcher(model, alphabet)
  wander(edit watcher, u64(Int(alphabet) * 10 + Int(model)))
}

// The first and the last letter share edges with the root, and `:certain` favors the middle one.
type Endings = first | middle | last | all_but_one

fn endings_of(endings: Endings, alphabet: Alphabet) -> List<Text> {
  letters = letters_of(alphabet)
  match endings {
    :first => [letters[0]]
    :middle => [letters[letters.size / 2]]
    :last => [letters[letters.size - 1]]
    :all_but_one => letters.filter(letter => letter != letters[1])
  }
}

test "with endings, the rules hold and just the right messages are finished" (
  alphabet: Alphabet,
  model: Model,
  endings: Endings,
  journey: Journey,
  legs: Legs,
) {
  var watcher = Watcher(model, alphabet, endings_of(endings, alphabet))
  for (control, count) in journey {
    for _ in 0..count { watcher.step(input_of(control)) }
  }

  for leg in legs { travel(edit watcher, leg) }

  delivered = watcher.delivered
  watcher.writer.options = Options { speed: 20.0, longest_step: 500ms }
  for _ in 0..=10 + legs.sum(leg => leg.gaps.size) { watcher.step(:pointer(0.0, 0.5), 500ms) }
  expect watcher.text == "" and watcher.boxes[0].box.left == 0.5
  expect watcher.delivered == delivered
}

test "the rules hold on long journeys with endings" {
  (alphabet, model, endings) = (each(Alphabet.all), each(Model.all), each(Endings.all))
  var watcher = Watcher(model, alphabet, endings_of(endings, alphabet))
  wander(edit watcher, u64(Int(alphabet) * 100 + Int(model) * 10 + Int(endings)))
  if endings == :all_but_one { expect not watcher.delivered.is_empty() }
}

fn wander(edit watcher: Watcher, seed: u64) {
  var rng = random.new(seed), slider = random.new(seed + 1000)
  for _ in 0..60 {
    (x, y, position) = (rng.below(11), rng.below(11), rng.below(101))
    controls: List<Control> = [:pointer(x, y), :forward(y), :axis(position), :absent]
    travel(edit watcher, Leg {
      pace: Pace.all[rng.below(5)],
      hand: Hand.all[rng.below(3)],
      detail: Detail.all[rng.below(4)],
      patience: Patience.all[rng.below(3)],
      wait: Wait.all[rng.below(4)],
      evenness: Evenness.all[slider.below(5)],
      control: controls[rng.below(4)],
      gaps: List.filled_by(4, _ => Gap.all[rng.below(5)]),
    })
  }
}

// Other journeys seldom have two legs running in one stretch.
test "the rules hold for an axis that lingers, as the wait changes and frames are dropped" {
  model = each(Model.all)
  var watcher = Watcher(model), rng = random.new(u64(Int(model))), position = 50
  for _ in 0..600 {
    if rng.below(8) == 0 {
      watcher.writer.options.turn_wait = Wait.all[rng.below(4)].turn_wait
    }

    position = if rng.below(6) == 0 { rng.below(101) } else { position + rng.below(7) - 3 }
    input: Input = if rng.below(6) == 0 { :absent } else { :axis(F64(position) / 100.0) }
    watcher.step(input, Gap.all[rng.below(5)].time)
  }
}

test "every position of the axis moves the boxes exactly as it should" {
  var start = Watcher(:by_text)
  for _ in 0..10 { start.step(:pointer(1.0, 0.45)) }
  for position in -5..=205 {
    var watcher = copy start

    // The fifth step is the first that's past the turn wait.
    for _ in 0..5 { watcher.step(:axis(F64(position) / 200.0)) }
  }
}

test "the view is held at the root's top and bottom, and leaves them as soon as it's steered away" {
  var watcher = Watcher(each(Model.all))
  (wall, away) = each((0.0, 0.8), (1.0, 0.2))
  for _ in 0..each(1, 8) { watcher.step(:pointer(1.0, 0.5)) }
  for x in [0.5, 0.7, 0.5, 0.3] {
    for _ in 0..30 { watcher.step(:pointer(x, wall)) }
    watcher.step(:pointer(x, away))
  }
}

test "the view is held at the edges of a finished ending, even one that was hidden" {
  var watcher = Watcher(:even, endings: ["c"])
  for _ in 0..11 { watcher.step(:pointer(1.0, 0.49)) }
  (slides, innermost) = each((10, "ca"), (19, "c"))
  for _ in 0..slides { watcher.step(:pointer(0.5, 1.0)) }
  expect watcher.delivered.is_empty() and watcher.boxes[0].text == innermost
  watcher.step(:pointer(1.0, 0.5))
  expect watcher.delivered.size == 1

  wall = each(0.0, 1.0)
  for x in [0.5, 0.3, 0.7] {
    for _ in 0..120 { watcher.step(:pointer(x, wall)) }
  }
}
