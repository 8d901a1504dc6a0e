// A change to one piece in a row. The player's edits and the page's repairs are both made of these.
import ./pieces { Piece }

pub type Swap = insert(at: Size, piece: Piece) | exchange(at: Size, piece: Piece) | remove(at: Size)

pub fn Swap.position(self) -> Size {
  match self {
    :insert(at, _) | :exchange(at, _) | :remove(at) => at
  }
}

// The piece that this puts on the table.
pub fn Swap.new_piece(self) -> Piece? {
  match self {
    :insert(_, piece) | :exchange(_, piece) => piece
    :remove(_) => none
  }
}

// The position of the first piece that's beyond the swap.
pub spec fn Swap.end(self) -> Int {
  match self {
    :insert(at, _) => at
    :exchange(at, _) | :remove(at) => at + 1
  }
}

// The swap is inside the row, and changes it.
pub spec fn Swap.fits(self, pieces: [Piece]) -> Bool {
  @end() <= pieces.size and if self is :exchange(at, piece) { pieces[at] != piece }
}

// The swaps go along the row, and no two of them take out the same piece.
pub spec fn are_in_order(pieces: [Piece], swaps: [Swap]) -> Bool {
  every i, swap in swaps {
    swap.fits(pieces) and (i == 0 or swaps[i - 1].end() <= swap.position())
  }
}

pub spec fn after_swap(pieces: [Piece], swap: Swap) -> [Piece] {
  if swap.end() > pieces.size { return pieces }
  match swap {
    :insert(at, piece) => pieces[..at] + [piece] + pieces[at..]
    :exchange(at, piece) => pieces[..at] + [piece] + pieces[at + 1..]
    :remove(at) => pieces[..at] + pieces[at + 1..]
  }
}

pub spec fn after_swaps(pieces: [Piece], swaps: [Swap]) -> [Piece] {
  first = swaps.first() else return pieces
  after_swap(after_swaps(pieces, swaps[1..]), first)
}

// The swaps are in order along the track, and their positions refer to the row as it's given.
// Working from the far end keeps those positions true.
pub fn swapped(pieces: [Piece], swaps: [Swap]) -> List<Piece> {
  claim result == after_swaps(pieces, swaps)

  var row = pieces.list()
  for swap in reverse swaps {
    match swap {
      :insert(at, piece) => row.insert(at, piece)
      :exchange(at, piece) => row[at] = piece
      :remove(at) => row.remove(at)
    }
  }

  row
}

// Every swap that would change the row, in order along it.
pub fn possible_swaps(pieces: [Piece]) -> List<Swap> {
  claim every swap in result { swap.fits(pieces) }
  claim every swap: Swap { not swap.fits(pieces) or result.has(swap) }
  claim is_sorted(result)

  var swaps = List<Swap>()
  for at in 0..pieces.size + 1 {
    invariant every swap in swaps { swap.fits(pieces) and swap.end() <= at }
    invariant every swap: Swap {
      not swap.fits(pieces) or swap.position() >= at or swaps.has(swap)
    }

    swaps.append(swaps_at(pieces, at))
  }

  swaps
}

fn swaps_at(pieces: [Piece], at: Size) -> List<Swap> {
  require at <= pieces.size
  claim every swap in result { swap.fits(pieces) and swap.position() == at }
  claim every swap: Swap {
    not swap.fits(pieces) or swap.position() != at or result.has(swap)
  }

  claim is_sorted(result)

  inserts = Piece.all.map(piece => Swap.insert(at, piece))
  present = pieces.get(at) else return inserts
  exchanges = Piece.all.filter(piece => piece != present).map(piece => Swap.exchange(at, piece))
  inserts + exchanges + [:remove(at)]
}

pub spec fn is_sorted(swaps: [Swap]) -> Bool {
  every j in 0..swaps.size {
    every i in 0..j { swaps[i].end() <= swaps[j].end() }
  }
}

// Which of the swaps takes out a piece, and which adds it again.
pub fn find_move(swaps: [Swap], pieces: [Piece]) -> (Size, Size)? {
  claim if result is some((taken, added)) { is_move(swaps[taken], swaps[added], pieces) }

  // No move is missed, and neither swap has a partner that comes earlier.
  claim every i, out in swaps {
    every j, back in swaps {
      if is_move(out, back, pieces) {
        result is some((taken, added)) and (taken < i or (taken == i and added <= j))
      }
    }
  }

  for taken, swap in swaps {
    :remove(from) = swap else continue
    piece = pieces[from]
    added = swaps.find_where(other => other is :insert(_, new) and new == piece) else continue
    return (taken, added)
  }

  none
}

pub spec fn is_move(out: Swap, back: Swap, pieces: [Piece]) -> Bool {
  out is :remove(from) and back is :insert(_, piece) and pieces.get(from) == piece
}
