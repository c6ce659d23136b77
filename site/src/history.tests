import steering { Writer }
import ./picture

test "Done keeps a message that isn't empty, and Clear keeps none" {
  var history = History {}
  history.add(Message { text: "yes.", ending: english.done })
  history.add(Message { text: "", ending: english.done })
  history.add(Message { text: "zq", ending: english.clear })
  history.add(Message { text: "no", ending: english.done })
  expect history.said == ["yes.", "no"]
}

test "finishing a message changes the color of no box but the new root" {
  var writer = Writer.with_endings(english.letters, english.endings), history = History {}
  var plain = Writer(english.letters), now = 0s
  aim = each(31.5, 3.0 + 31.5 / 33.0) / 33.0  // These are Done, and "d" and then Done.
  even = english.letters.map(_ => 1.0)
  while history.letter_count == 0 {
    now += 100ms
    frame = writer.step(:pointer(1.0, aim), now, _ => even)
    for message in frame.finished { history.add(message) }

    // A writer with no endings never renumbers its boxes.
    expected = picture.draw(plain.step(:pointer(1.0, aim), now, _ => even).boxes).tiles
    for index, tile in picture.draw(frame.boxes, history.letter_count).tiles {
      expect index == 0 or tile.saturation > 60 or tile == expected[index]
    }
  }
}
