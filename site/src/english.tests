fn likeliest_after(text: Str) -> Text {
  letters[weights_after(text).find_max_by(weight => weight) else panic("there are letters")]
}

test likeliest_after {
  ""         => "i"
  "hel"      => "l"
  "thank yo" => "u"
}

fn share_of(ending: Text, text: Str) -> F64 {
  weights = weights_after(text)
  var total = 0.0
  for weight in weights { total += weight }
  weights[letters.find(ending) else panic("an ending is a letter")] / total
}

test "Done is likelier after a full stop or a question mark, and Clear never is" {
  (sentence, unfinished) = (each("yes.", "how are you?", "zq."), each("", "yes", "yes,", "yes. i"))
  expect share_of(done, sentence) > 5.0 * share_of(done, unfinished)
  expect share_of(done, sentence) < 0.2
  expect share_of(clear, sentence) < 0.025 and share_of(clear, unfinished) < 0.025
}
