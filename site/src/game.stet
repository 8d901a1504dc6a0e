// The game in progress: the open box, its track, and the ways to change them.
import storage
import extra/undo
import ./bench { Bench, Cursor, Refusal }
import ./level { Level }
import ./pieces { Piece }
import ./progress { Progress }
import ./swap { Swap, swapped }
import ./track { Track, build }

live saved = storage.slot("mountain-railway", Progress {}, on.outside_change: follow_other_tab())
pub live finished_boxes = @saved.value.finished

var current = Bench(@saved.value.track_for(@saved.value.open_level()))
pub var history = undo.History<Track>.new()

pub live railway = @current.track
pub live cursor = @current.cursor
pub live selected = @cursor.selected()
pub live refusal = @current.refusal
pub live repairs = @current.repairs
pub live repair_index = @current.repair_index
pub live shown_repair = @current.shown_repair()

pub var shows_lid = false

// The piece in the box that the pointer is resting on.
pub var considered: Piece? = none

pub fn consider(piece: Piece?) { @considered = piece }

pub fn open_box(level: Level) {
  if level.id == @railway.level.id { return }
  @saved.change(progress => progress.open_box = level.id)
  load(@saved.value.track_for(level))
}

// If this tab kept its own track and history, its next change would erase the other tab's work.
fn follow_other_tab() {
  theirs = @saved.value.track_for(@railway.level)
  if theirs.pieces != @railway.pieces { load(theirs) }
}

fn load(track: Track) {
  @current = Bench(track)
  @history.clear()
  @shows_lid = false
}

fn change_to(track: Track) {
  @current = Bench(track)
  @saved.change(progress => progress.record(track))
}

// Every change to the track comes through here, and is one step to undo.
pub fn rebuild(pieces: [Piece]) {
  built = build(@railway.level, pieces) catch fault {
    @current.refuse(Refusal { pieces, fault })
    return
  }

  if built.pieces == @railway.pieces {
    @current = Bench(built)
  } else {
    @history.record(@railway)
    change_to(built)
  }
}

pub fn move_cursor(to: Cursor) { @current.move_cursor(to) }

pub fn toggle_selection(at: Size) {
  move_cursor(if @selected == at { :at_end } else { :instead_of(at) })
}

// The row that laying this piece would make.
pub fn row_with(piece: Piece) -> List<Piece> {
  change: Swap = match @cursor {
    :at_end => :insert(@railway.pieces.size, piece)
    :instead_of(at) => :exchange(at, piece)
    :before(at) => :insert(at, piece)
  }

  swapped(@railway.pieces, [change])
}

pub fn can_supply(piece: Piece) -> Bool {
  @railway.level.stock.spare(piece.kind, row_with(piece)) >= 0
}

pub fn lay(piece: Piece) { rebuild(row_with(piece)) }

// Puts the selected piece back in the box, or else the last one.
pub fn take_back() {
  if @railway.pieces.is_empty() { return }
  rebuild(swapped(@railway.pieces, [:remove(@selected else (@railway.pieces.size - 1))]))
}

pub fn start_over() { rebuild(copy @railway.level.opening) }

pub fn undo_change() {
  var track = copy @railway
  if @history.undo(edit track) { change_to(track) }
}

pub fn redo_change() {
  var track = copy @railway
  if @history.redo(edit track) { change_to(track) }
}

pub fn find_repairs() { @current.find_repairs() }
pub fn show_next_repair() { @current.show_next_repair() }
pub fn dismiss_repairs() { @current.dismiss_repairs() }
pub fn toggle_lid() { @shows_lid = not @shows_lid }
