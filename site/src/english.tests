fn likeliest_after(text: Str) -> Text {
  letters[weights_after(text).find_max_by(weight => weight) else panic("there are letters")]
}

test likeliest_after {
  ""         => "i"
  "hel"      => "l"
  "thank yo" => "u"
}
