import ./node { Node }
import ./scene { Opening }
import ./viewport { Side }

// A box on the way from the root to the crosshair, and the letter by which the writer went further
// in. A path is a list of these.
pub data Level { node: Node, opening: Opening, letter: Int }
  where 0 <= letter < opening.shares.count()

// The edge of this box that its letter's box shares, if any.
pub fn Level.side(self) -> Side? {
  if @letter == 0 { :top } else if @letter == @opening.shares.count() - 1 { :bottom } else { none }
}
