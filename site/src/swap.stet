// A change to one piece in a row. The player's edits and the page's repairs are both made of these.
import ./pieces { Piece }

pub type Swap = insert(at: Size, piece: Piece) | exchange(at: Size, piece: Piece) | remove(at: Size)

pub fn Swap.position(self) -> Size {
  match self {
    :insert(at, _) | :exchange(at, _) | :remove(at) => at
  }
}

// The piece that this puts on the table.
pub fn Swap.new_piece(self) -> Piece? {
  match self {
    :insert(_, piece) | :exchange(_, piece) => piece
    :remove(_) => none
  }
}

// The swaps are in order along the track, and their positions refer to the row as it's given.
// Working from the far end keeps those positions true.
pub fn swapped(pieces: [Piece], swaps: [Swap]) -> List<Piece> {
  var row = pieces.list()
  for swap in reverse swaps {
    match swap {
      :insert(at, piece) => row.insert(at, piece)
      :exchange(at, piece) => row[at] = piece
      :remove(at) => row.remove(at)
    }
  }

  row
}

// Every swap that would change the row, in order along it.
pub fn possible_swaps(pieces: [Piece]) -> List<Swap> {
  var swaps = List<Swap>()
  for at in 0..=pieces.size {
    for piece in Piece.all { swaps.push(:insert(at, piece)) }
    present = pieces.get(at) else break
    for piece in Piece.all {
      if piece != present { swaps.push(:exchange(at, piece)) }
    }

    swaps.push(:remove(at))
  }

  swaps
}

// Says what to do to `pieces`, which a player counts from 1.
pub fn Swap.instruction(self, pieces: [Piece]) -> Text {
  match self {
    :insert(at, piece) if at == pieces.size => "Add a {piece.noun} at the end"
    :insert(at, piece) => "Add a {piece.noun} before piece {at + 1}"
    :exchange(at, piece) if piece.kind == pieces[at].kind =>
      "Flip piece {at + 1} to make a {piece.noun}"
    :exchange(at, piece) => "Swap piece {at + 1} for a {piece.noun}"
    :remove(at) => "Take out piece {at + 1}, a {pieces[at].noun}"
  }
}
