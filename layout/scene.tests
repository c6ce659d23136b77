import ./helpers { span_at, usual_share }
import ./node { root_node }
import ./span { view_height }

const letters = ["a", "é"].map(text => Letter { text })

// Lays out a root in which boxes open at 0.4 of the view, and lists the texts that it asks about.
fn scene_of(span: Span, known: Openings, weights: [F64], edit asked: List<Text>) -> Scene {
  root = Placed { node: root_node, span, depth: 0 }
  lay_out(root, "", known, letters, view_height * 2 / 5, text => {
    asked.push(text)
    Shares(weights, usual_share)
  })
}

fn Scene.texts(self) -> List<Text> {
  var text = ""
  @boxes.map(box => {
    spell(edit text, box, letters)
    copy text
  })
}

test "only the boxes that are large enough are opened" {
  var asked = List<Text>()
  scene = scene_of(span_at(0.0, 1.0), Openings {}, [3.0, 1.0], edit asked)
  expect asked == ["", "a", "aa", "aaa"]
  expect scene.texts() == ["", "a", "aa", "aaa", "aaaa", "aaaé", "aaé", "aé", "é"]
  expect scene.boxes.map(box => box.depth) == [0, 1, 2, 3, 4, 4, 3, 2, 1]
}

test "boxes outside the view are neither opened nor listed" {
  var asked = List<Text>()
  scene = scene_of(span_at(-1.0, 1.0), Openings {}, [1.0, 1.0], edit asked)
  expect asked == ["", "é", "éa", "éé"]
  expect scene.texts() == ["", "é", "éa", "éaa", "éaé", "éé", "ééa", "ééé"]
}

test "an open box keeps its shares, whatever the weights become" {
  var asked = List<Text>()
  first = scene_of(span_at(0.0, 1.0), Openings {}, [3.0, 1.0], edit asked)
  asked.clear()
  expect scene_of(span_at(0.0, 1.0), first.openings, [1.0, 9.0], edit asked).boxes == first.boxes
  expect asked.is_empty()
}

test "a box that leaves the view is forgotten" {
  var asked = List<Text>()
  upper = scene_of(span_at(0.0, 2.0), Openings {}, [1.0, 1.0], edit asked)
  lower = scene_of(span_at(-1.0, 1.0), upper.openings, [1.0, 1.0], edit asked)
  expect asked == ["", "a", "aa", "aé", "é", "éa", "éé"]
  expect lower.openings.by_place.size == 4
}
