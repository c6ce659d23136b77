// Which box a box is, wherever it lies in the view.

// Names a box by its parent's id and its own letter, which is cheaper than naming it by its text.
pub type Place = root | inside(parent_id: Int, letter: Int)

pub spec fn Place.parent_id(self) -> Int {
  if self is :inside(id, _) { id } else { -1 }
}

pub data Node {
  place: Place,
  text_size: Size,     // The number of bytes in the box's text.
  message_size: Size,  // How many of those come after its last ending.
}

pub const root_node = Node { place: :root, text_size: 0, message_size: 0 }

// Whether this box or one around it is an ending's. With no ending, the message is the whole text.
// With one, the message leaves out at least that ending, and is shorter since no letter is empty.
pub fn Node.is_in_an_ending(self) -> Bool { @message_size < @text_size }
