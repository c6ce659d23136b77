import steering { Writer }

test "labels of boxes that are nearly the same size don't overlap" {
  var writer = Writer(["a", "b"])
  labels = draw(writer.step(:absent, 0s, _ => [1.0, 0.0]).boxes).labels
  expect labels[..5].all(label => label.text == "a")
  for index in 1..5 { expect labels[index].x - labels[index - 1].x > 20.0 }
}
