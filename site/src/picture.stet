// Turns a frame's boxes into shapes, in the SVG's own units.
import steering { LetterBox }
import ./english

pub const view_width = 800.0
pub const height = 560.0

// The boxes run on past the view's right side, so that the smallest have room for their labels.
pub const width = view_width + 64.0

const shortest_drawn = 1.0
const shortest_labeled = 11.0

pub data Tile { x: F64, y: F64, height: F64, hue: Int, saturation: Int, lightness: Int }
pub data Label { x: F64, y: F64, size: F64, text: Text, is_ending: Bool }
pub data Picture { tiles: List<Tile> = [], labels: List<Label> = [] }

// `letters_finished` is how many letters were in the messages before this one, with their endings.
pub fn draw(boxes: [LetterBox], letters_finished: Int = 0) -> Picture {
  var picture = Picture {}

  // Where the labels end in each box around the current one. A label stays to the right of those.
  var label_ends = List<F64>()

  for box in boxes {
    tile = tile_of(box, letters_finished)
    if tile.height < shortest_drawn { continue }
    picture.tiles.push(tile)

    label_ends.truncate(box.depth - boxes[0].depth)
    var end = max(tile.x, label_ends.last() else 0.0)
    if tile.height >= shortest_labeled and box.left > 0.0 and not box.letter.is_empty() {
      size = min(12.0 + tile.height / 8.0, 30.0)
      text = label_of(box)
      picture.labels.push(Label {
        x: end + 3.0,
        y: tile.y + tile.height / 2.0 + size * 0.3,
        size,
        text,
        is_ending: box.is_ending,
      })

      end += size * 0.7 * F64(text.char_count())
    }

    label_ends.push(end)
  }

  picture
}

fn label_of(box: LetterBox) -> Text {
  if box.is_ending { return box.letter.trim_prefix("[").trim_suffix("]") }
  if box.letter == " " { "_" } else { box.letter }
}

// Neighbors differ in hue, and a child differs from its parent in lightness. That goes by the depth
// from the first message, so that the boxes don't all flicker when one is finished.
fn tile_of(box: LetterBox, letters_finished: Int) -> Tile {
  is_even = (letters_finished + box.depth) % 2 == 0
  tile = Tile {
    x: box.left * view_width,
    y: box.top * height,
    height: (box.bottom - box.top) * height,
    hue: if box.letter_index is some(index) { index * 67 % 360 } else { 210 },
    saturation: 60,
    lightness: if box.letter == " " { 98 } else if is_even { 90 } else { 80 },
  }

  // Done is a strong green, and Clear a strong red.
  if not box.is_ending { return tile }
  hue = if box.letter == english.done { 135 } else { 5 }
  Tile { ..tile, hue, saturation: 90, lightness: if is_even { 64 } else { 56 } }
}
