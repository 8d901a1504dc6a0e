// Picking pieces, laying them, and taking them back.
import ./bench { Cursor, Refusal }
import ./change { Change }
import ./game
import ./pieces { Piece }
import ./track { build }

pub live cursor = game.current.cursor
pub live selected = @cursor.selected()
pub live refusal = game.current.refusal

// The piece in the box that the pointer is resting on, or that Tab has come to.
pub var considered: Piece? = none

pub fn consider(piece: Piece) { @considered = piece }

pub fn stop_considering(piece: Piece) {
  if @considered == piece { @considered = none }
}

pub fn attempt(change: Change) {
  built = build(game.railway.level, change.made_to(game.railway.pieces)) catch fault {
    game.adjust(bench => bench.refuse(Refusal { change, fault }))
    return
  }

  game.put_down(built)
}

pub fn move_cursor(to: Cursor) { game.adjust(bench => bench.move_cursor(to)) }

pub fn toggle_selection(at: Size) {
  move_cursor(if @selected == at { :at_end } else { :instead_of(at) })
}

fn laying(piece: Piece) -> Change {
  match @cursor {
    :at_end => :swap(:insert(game.railway.pieces.size, piece))
    :instead_of(at) => :swap(:exchange(at, piece))
    :before(at) => :swap(:insert(at, piece))
  }
}

// The row that laying this piece would make.
pub fn row_with(piece: Piece) -> List<Piece> { laying(piece).made_to(game.railway.pieces) }

pub fn can_supply(piece: Piece) -> Bool {
  game.railway.level.stock.spare(piece.kind, row_with(piece)) >= 0
}

pub fn lay(piece: Piece) { attempt(laying(piece)) }

// Puts the selected piece back in the box, or else the last one.
pub fn take_back() {
  if game.railway.pieces.is_empty() { return }
  attempt(:swap(:remove(@selected else (game.railway.pieces.size - 1))))
}
