// Moving a piece along the strip: what's lifted, and what's said when a move isn't made.
import extra/sortable
import ./bench { Refusal }
import ./editing
import ./explain { explain }
import ./game
import ./laid { Laid }

// A laid piece, as a row of the strip's sortable board.
pub data Row { id: Int, at: Size, laid: Laid }

pub fn Row.name(self) -> Text { "Piece {@at + 1}, {@laid.piece.noun}" }

// Pieces have no identity of their own, but a row needs one to keep the focus when it's moved. A
// row's id starts as its position, and this list has the first few in their order since.
var moved_ids: List<Int> = []

pub live rows = List.filled_by(game.railway.laid.size, at => {
  Row { id: @moved_ids.get(at) else at, at, laid: game.railway.laid[at] }
})

// A piece is lifted by a press of its handle, or else dragged.
pub type Grip = handle | drag

var grip: Grip? = none
pub live is_lifted = @grip is not none

// A board announces every drop as made, and can't be told otherwise. So a move that isn't made
// starts a new round, with a new board, and the strip announces it instead.
pub data Round { number: Int = 0, announcement: Text = "", handle_to_focus: Size? = none }

pub var round = Round {}

// Why a move isn't made.
pub type Setback =
  | refused(refusal: Refusal, row: Row)
  | changed_while_lifted
  // The piece was pressed, but hadn't been dragged far enough to lift it.
  | changed_while_pressed

pub fn hold(grip: Grip) {
  @grip = grip
  @round.announcement = ""
}

pub fn release() { @grip = none }

pub fn make_move(move: sortable.Move<Int>) {
  if game.check_other_tabs() == :new_track {
    put_back(:changed_while_lifted)
    return
  }

  editing.attempt(:move(move.from.index, move.to.index))
  if editing.refusal is some(refusal) {
    put_back(:refused(refusal, @rows[move.from.index]))
  } else {
    move_ids(move)
  }
}

pub fn put_back(why: Setback) {
  @round = Round {
    number: @round.number + 1,
    announcement: announcement(why),
    handle_to_focus: if why is :refused(_, row) and @grip == :handle { some(row.at) } else { none },
  }
}

fn announcement(why: Setback) -> Text {
  match why {
    :refused(refusal, row) => {
      reason = explain(refusal.change, refusal.fault)
      "{reason} {row.name()} is back at {row.at + 1} of {@rows.size}."
    }
    :changed_while_lifted => "The track changed, so the move was called off."
    :changed_while_pressed => ""
  }
}

fn move_ids(move: sortable.Move<Int>) {
  var ids = @rows.map(row => row.id)
  move.apply(edit ids, id => id)
  @moved_ids.replace_range(0, min(ids.size, @moved_ids.size), ids)
}
