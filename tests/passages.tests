// Writes chosen passages as a person would, by looking at the boxes and steering.
import random
import steering { Input, Message, TurnWait }
import ./helpers { Device }
import ./steered { doublings_in_last }
import ./watcher { Model, Watcher }

type Letter = a | b | c | d
type Word = List<Letter> where it.size <= 8

// Aims at the innermost box on the way to `goal`, or backs out if that way isn't in view.
fn steer(watcher: Watcher, goal: Str, device: Device) -> Input {
  index = watcher.boxes.find_last_where(named => goal.starts_with(named.text)) else {
    return if device == :pointer { :pointer(0.0, 0.5) } else { :axis(0.125) }
  }

  // If the box is open, the next letter is out of view, and the alphabet says on which side.
  target = watcher.boxes[index].box
  if target.depth < goal.size
      and watcher.boxes.get(index + 1) is some(next)
      and next.box.depth > target.depth {
    side = if goal < next.text { -1.0 } else { 1.0 }
    return if device == :pointer {
      :pointer(0.3, 0.5 + 0.4 * side)
    } else {
      :axis(0.5 + 0.3 * side)
    }
  }

  device.aim_at(target)
}

// Holds an input through any turn wait, to the first step that it steers.
fn step_past_the_wait(edit watcher: Watcher, input: Input) {
  watcher.step(input)
  while doublings_in_last(watcher.steps, watcher.writer.options) == 0.0 { watcher.step(input) }
}

// Steers until the text begins with `goal`. A very likely letter may have slipped in after it.
fn write(edit watcher: Watcher, goal: Str, device: Device) {
  for _ in 0..100 + 20 * (watcher.text.size + goal.size) {
    if watcher.text.starts_with(goal) { break }
    step_past_the_wait(edit watcher, steer(watcher, goal, device))
  }

  expect watcher.text.starts_with(goal)
}

// No letter takes more than 13 steps to back out of.
fn erase(edit watcher: Watcher) {
  for _ in 0..13 * (watcher.text.size + 1) {
    if watcher.text.is_empty() { break }
    watcher.step(:pointer(0.0, 0.5))
  }

  expect watcher.text == ""
}

fn spelled(word: Word) -> Text { word.map(letter => letter.name).join("") }

test "any word can be written, and then corrected to any other" (
  model: Model,
  device: Device,
  mistake: Word,
  correction: Word,
) {
  var watcher = Watcher(model)
  write(edit watcher, spelled(mistake), device)
  write(edit watcher, spelled(correction), device)
}

test "a correction that keeps swapping one turning stretch for the other gets there" {
  var watcher = Watcher(:certain)
  write(edit watcher, "baaa", :axis)
  write(edit watcher, "d", :axis)
}

test "with any turn wait, an axis alone writes any word, corrects it and backs out all the way" (
  model: Model,
  turn_wait: TurnWait,
  mistake: Word,
  correction: Word,
) {
  var watcher = Watcher(model)
  watcher.writer.options.turn_wait = turn_wait
  write(edit watcher, spelled(mistake), :axis)
  write(edit watcher, spelled(correction), :axis)

  // The one extra step is the one that ends the wait, which may steer for only part of its time.
  for _ in 0..=13 * (watcher.text.size + 1) { step_past_the_wait(edit watcher, :axis(0.875)) }
  expect watcher.text == "" and watcher.boxes[0].box.left == 0.5
}

test "letters whose weight is zero can be written" {
  var watcher = Watcher(:certain)
  write(edit watcher, "abdabdaadd", each(Device.all))
}

test "a long passage is written, and backed out of to its start" {
  var rng = random.new(7)
  passage = List.filled_by(1500, _ => Letter.all[rng.below(4)].name).join("")
  var watcher = Watcher(each(Model.by_text, Model.fickle))
  write(edit watcher, passage, :pointer)
  erase(edit watcher)
}

// These keep the view on one line between two boxes, or against the root's edge, for 300 bits.
test "a long run of the first or the last letter is written and erased" {
  run = each("b" + "a".repeat(150), "b" + "d".repeat(150), "a".repeat(150), "d".repeat(150))
  var watcher = Watcher(:even)
  write(edit watcher, run + "bc", :pointer)
  erase(edit watcher)
}

test "sliding across a line that's deep between two boxes swaps the whole run" {
  var watcher = Watcher(:even)
  write(edit watcher, "cb" + "a".repeat(100), :pointer)
  for _ in 0..20 {
    if watcher.text.starts_with("cb") { watcher.step(:pointer(0.5, 0.0)) }
  }

  expect watcher.text.starts_with("ca" + "d".repeat(100))
}

type MessageLetter = a | b | d
type ShortMessage = List<MessageLetter> where it.size <= 4
type Messages = List<ShortMessage> where it.size <= 3

// The writer goes on into the ending's box by aiming at a letter inside it.
fn say(edit watcher: Watcher, text: Str, device: Device) {
  count = watcher.delivered.size
  for _ in 0..200 + 20 * (watcher.text.size + text.size) {
    if watcher.delivered.size > count { break }
    step_past_the_wait(edit watcher, steer(watcher, "{text}cbb", device))
  }
}

test "any messages can be said one after another, by pointer or by axis" (
  model: Model,
  device: Device,
  messages: Messages,
) {
  texts = messages.map(message => message.map(letter => letter.name).join(""))
  var watcher = Watcher(model, endings: ["c"])
  for text in texts { say(edit watcher, text, device) }
  expect watcher.delivered == texts.map(text => Message { text, ending: "c" })
}
