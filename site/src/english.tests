import steering { Options, Writer }
import /tests/helpers { Device, box_toward }

fn likeliest_after(text: Str) -> Text {
  letters[weights_after(text).find_max_by(weight => weight) else panic("there are letters")]
}

test likeliest_after {
  ""         => "i"
  "hel"      => "l"
  "thank yo" => "u"
}

fn share_of(ending: Text, text: Str) -> F64 {
  weights = weights_after(text)
  var total = 0.0
  for weight in weights { total += weight }
  weights[letters.find(ending) else panic("an ending is a letter")] / total
}

test "Done is likelier after a full stop or a question mark, and Clear never is" {
  (sentence, unfinished) = (each("yes.", "how are you?", "zq."), each("", "yes", "yes,", "yes. i"))
  expect share_of(done, sentence) > 5.0 * share_of(done, unfinished)
  expect share_of(done, sentence) < 0.2
  expect share_of(clear, sentence) < 0.025 and share_of(clear, unfinished) < 0.025
}

test "sliding down after a message neither sends it nor discards it" {
  (message, x, ending) = each(("how are you?", 0.501, done), ("thank you", 0.55, clear))
  var writer = Writer.with_endings(letters, endings, Options { speed: 1.5 }), now = 0s
  var frame = writer.step(:absent, now, weights_after)
  while not frame.text.starts_with(message) {
    now += 20ms
    frame = writer.step(Device.pointer.aim_at(box_toward(message, frame)), now, weights_after)
    expect now < 1m
  }

  var has_filled_the_view = false
  for _ in 0..1000 {
    now += 20ms
    frame = writer.step(:pointer(x, 1.0), now, weights_after)
    expect frame.finished.is_empty()
    if frame.boxes[0].letter == ending { has_filled_the_view = true }
  }

  expect has_filled_the_view
}
