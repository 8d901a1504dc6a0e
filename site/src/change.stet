// One thing that a player does to the row of pieces.
import ./pieces { Piece }
import ./swap { Swap, swapped }

pub type Change = swap(Swap) | move(from: Size, to: Size)

// Where a piece of the changed row comes from.
pub type Source = on_table(at: Size) | in_box(Piece)

pub fn Change.made_to(self, pieces: [Piece]) -> List<Piece> {
  // Each piece can be traced back, so a message can call it by the number that the player sees.
  claim every at, piece in result {
    match @source_of(at) {
      :on_table(was) => pieces.get(was) == piece
      :in_box(new) => new == piece
    }
  }

  match self {
    :swap(swap) => swapped(pieces, [swap])
    :move(from, to) => {
      var row = pieces.list()
      moved = row.remove(from)
      row.insert(to, moved)
      row
    }
  }
}

pub fn Change.source_of(self, at: Size) -> Source {
  match self {
    :swap(:insert(place, piece)) | :swap(:exchange(place, piece)) if at == place => :in_box(piece)
    :swap(:insert(place, _)) if at > place => :on_table(at - 1)
    :swap(:remove(place)) if at >= place => :on_table(at + 1)
    :move(from, to) if at == to => :on_table(from)
    :move(from, to) if to < at <= from => :on_table(at - 1)
    :move(from, to) if from <= at < to => :on_table(at + 1)
    else => :on_table(at)
  }
}
