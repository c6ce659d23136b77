import steering { Writer }

test "labels of boxes that are nearly the same size don't overlap" {
  var writer = Writer(["a", "b"])
  labels = draw(writer.step(:absent, 0s, _ => [1.0, 0.0]).boxes).labels
  expect labels[..5].all(label => label.text == "a")
  for index in 1..5 { expect labels[index].x - labels[index - 1].x > 20.0 }
}

test "the endings are labeled in words, and are darker than any letter" {
  var writer = Writer.with_endings(english.letters, english.endings)
  boxes = writer.step(:absent, 0s, english.weights_after).boxes
  expect draw(boxes).labels.filter(label => label.is_ending).map(label => label.text)
    == ["Done", "Clear"]
  letters_finished = each(0, 1)
  for box in boxes {
    expect (tile_of(box, letters_finished).lightness < 70) == box.is_ending
  }
}
