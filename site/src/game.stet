// The game in progress: the open box, its track, and the ways to change them.
import storage
import extra/undo
import ./level { Level }
import ./pieces { Piece }
import ./progress { Progress }
import ./repair { Repair, suggest }
import ./swap { Swap, swapped }
import ./track { Fault, Track, build }

// Where the next piece from the box goes.
pub type Cursor = at_end | instead_of(Size) | before(Size)

pub data Refusal { pieces: List<Piece>, fault: Fault }

live saved = storage.slot("mountain-railway", Progress {}, on.outside_change: follow_other_tab())
pub live finished_boxes = @saved.value.finished

pub var railway = @saved.value.track_for(@saved.value.open_level())
pub var history = undo.History<Track>.new()

pub var cursor = Cursor.at_end

pub live selected: Size? = match @cursor {
  :at_end => none
  :instead_of(at) | :before(at) => at
}

// The latest change, if it couldn't be made.
pub var refusal: Refusal? = none

// What the search found for this track, or none if the player hasn't asked.
pub var repairs: List<Repair>? = none
pub var repair_index = 0

pub live shown_repair: Repair? = if @repairs is some(found) {
  found.get(@repair_index)
} else {
  none
}

pub var shows_lid = false

// The piece in the box that the pointer is resting on.
pub var considered: Piece? = none

pub fn consider(piece: Piece?) { @considered = piece }

pub fn open_box(level: Level) {
  if level.id == @railway.level.id { return }
  load(@saved.value.track_for(level))
  save()
}

// If this tab kept its own track and history, its next change would erase the other tab's work.
fn follow_other_tab() {
  theirs = @saved.value.track_for(@railway.level)
  if theirs.pieces != @railway.pieces { load(theirs) }
}

fn load(track: Track) {
  @railway = track
  @history.clear()
  @shows_lid = false
  settle()
}

fn save() {
  track = copy @railway
  @saved.change(progress => progress.record(track))
}

// Every change to the track comes through here, and is one step to undo.
pub fn rebuild(pieces: [Piece]) {
  built = build(@railway.level, pieces) catch fault {
    @refusal = Refusal { pieces, fault }
    return
  }

  if built.pieces != @railway.pieces { @history.record(replace(edit @railway, built)) }
  settle()
  save()
}

// Forgets whatever referred to the track as it was.
fn settle() {
  @refusal = none
  @cursor = :at_end
  @repairs = none
}

pub fn move_cursor(to: Cursor) {
  @cursor = to
  @refusal = none
}

pub fn toggle_selection(at: Size) {
  move_cursor(if @selected == at { :at_end } else { :instead_of(at) })
}

// The row that laying this piece would make.
pub fn row_with(piece: Piece) -> List<Piece> {
  change: Swap = match @cursor {
    :at_end => :insert(@railway.pieces.size, piece)
    :instead_of(at) => :exchange(at, piece)
    :before(at) => :insert(at, piece)
  }

  swapped(@railway.pieces, [change])
}

pub fn can_supply(piece: Piece) -> Bool {
  @railway.level.stock.spare(piece.kind, row_with(piece)) >= 0
}

pub fn lay(piece: Piece) { rebuild(row_with(piece)) }

// Puts the selected piece back in the box, or else the last one.
pub fn take_back() {
  if @railway.pieces.is_empty() { return }
  rebuild(swapped(@railway.pieces, [:remove(@selected else (@railway.pieces.size - 1))]))
}

pub fn start_over() { rebuild(copy @railway.level.opening) }

pub fn undo_change() {
  @history.undo(edit @railway)
  settle()
  save()
}

pub fn redo_change() {
  @history.redo(edit @railway)
  settle()
  save()
}

pub fn find_repairs() {
  settle()
  @repairs = suggest(@railway)
  @repair_index = 0
}

pub fn show_next_repair() {
  count = @repairs?.size else 0
  if count > 0 { @repair_index = (@repair_index + 1) % count }
}

pub fn dismiss_repairs() { @repairs = none }
pub fn toggle_lid() { @shows_lid = not @shows_lid }
