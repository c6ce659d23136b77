// What a caller sees while the writer backs out.
import steering { Input, Writer }
import ./helpers { ModelDown, Session, even, repeated, without_repeats }

const straight_back = Input.pointer(0.0, 0.5)

fn banana_session() -> Session { Session(Writer(["a", "b", "n"]), :banana, 20ms) }

test "a model that's down stops backing out, and weights of zero let it go on" {
  var session = banana_session()
  expect session.hold(:pointer(1.0, 0.55), 59).last() == "banana"

  session.model = :down
  expect session.hold(straight_back, 8) == repeated("banana", 4) + repeated("banan", 4)
  for _ in 0..52 { expect session.step(straight_back) fails ModelDown {} }

  session.model = :fixed([0.0, 0.0, 0.0])
  expect without_repeats(session.hold(straight_back, 70)) == ["banan", "bana", "ban", "ba", "b", ""]
}

test "backing out near the root's edge slides the view, and writes other letters on the way" {
  var session = banana_session()
  expect session.hold(:pointer(1.0, 0.02), 170).last() == "ab"
  expect without_repeats(session.hold(straight_back, 175))
    == ["ab", "a", "ana", "an", "a", "", "ba", "b", ""]
}

fn session_with_two_ways_to_write_ab() -> Session {
  Session(Writer(["a", "ab", "b"]), :fixed(even(3)), 70ms)
}

test "a letter is removed whole, even if its start is another letter" {
  var session = session_with_two_ways_to_write_ab()
  expect session.hold(:pointer(1.0, 0.5), 14).last() == "ab"
  expect without_repeats(session.hold(straight_back, 30)) == ["ab", ""]
}

test "two letters are removed one by one, even if together they spell another letter" {
  var session = session_with_two_ways_to_write_ab()
  expect session.hold(:pointer(1.0, 0.3), 26).last() == "ab"
  expect without_repeats(session.hold(straight_back, 30)) == ["ab", "a", ""]
}
