// The game in progress: the open box, its track, and the ways to change them.
import extra/undo
import ./level { Level }
import ./levels
import ./pieces { Piece }
import ./track { Fault, Track, build }

pub data Refusal { pieces: List<Piece>, fault: Fault }

pub var railway = opening(levels.all[0])
pub var history = undo.History<Track>.new()

// The latest change, if it couldn't be made.
pub var refusal: Refusal? = none

// The piece in the box that the pointer is resting on.
pub var considered: Piece? = none

pub fn consider(piece: Piece?) { @considered = piece }

fn opening(level: Level) -> Track {
  build(level, level.opening) catch _ { panic("a box's opening can't be built") }
}

// Every change to the track comes through here, and is one step to undo.
pub fn rebuild(pieces: [Piece]) {
  built = build(@railway.level, pieces) catch fault {
    @refusal = Refusal { pieces, fault }
    return
  }

  if built.pieces != @railway.pieces { @history.record(replace(edit @railway, built)) }
  settle()
}

fn settle() { @refusal = none }

// The row that laying this piece would make.
pub fn row_with(piece: Piece) -> List<Piece> { @railway.pieces + [piece] }

pub fn can_supply(piece: Piece) -> Bool {
  @railway.level.stock.spare(piece.kind, row_with(piece)) >= 0
}

pub fn lay(piece: Piece) { rebuild(row_with(piece)) }

pub fn take_back() {
  if not @railway.pieces.is_empty() { rebuild(@railway.pieces[..@railway.pieces.size - 1].list()) }
}

pub fn start_over() { rebuild(copy @railway.level.opening) }

pub fn undo_change() {
  @history.undo(edit @railway)
  settle()
}

pub fn redo_change() {
  @history.redo(edit @railway)
  settle()
}
