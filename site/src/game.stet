// The game in progress: the open box, its track, and the ways to change them.
import storage
import extra/undo
import widgets/dialog
import ./bench { Bench, Cursor, Refusal }
import ./change { Change }
import ./level { Level }
import ./pieces { Piece }
import ./progress { Progress, opening }
import ./track { Track, build }

live saved = storage.slot("mountain-railway", Progress {}, on.outside_change: follow_other_tab())
pub live finished_boxes = @saved.value.finished

var current = Bench(@saved.value.track_for(@saved.value.open_level()))
pub var history = undo.History<Track>.new()

pub live railway = @current.track
pub live cursor = @current.cursor
pub live selected = @cursor.selected()
pub live refusal = @current.refusal
pub live repairs = @current.repairs
pub live repair_index = @current.repair_index
pub live shown_repair = @current.shown_repair()
pub live hint = @current.hint
pub live hinted_piece = @current.hinted_piece()

pub var shows_lid = false

// The piece in the box that the pointer is resting on, or that Tab has come to.
pub var considered: Piece? = none

pub fn consider(piece: Piece) { @considered = piece }

pub fn stop_considering(piece: Piece) {
  if @considered == piece { @considered = none }
}

pub fn open_box(level: Level) {
  if level.id == @railway.level.id { return }
  @saved.change(progress => progress.open_box = level.id)
  load(@saved.value.track_for(level))
}

// If this tab kept its own track and history, its next change would erase the other tab's work.
fn follow_other_tab() {
  theirs = @saved.value.track_for(@railway.level)
  if theirs.pieces != @railway.pieces { load(theirs) }
}

// News from another tab can come late. This looks for it now, and says if it changed the track.
pub fn catch_up() -> Bool {
  shown = copy @railway.pieces
  @saved.read_again()
  follow_other_tab()
  @railway.pieces != shown
}

fn load(track: Track) {
  @current = Bench(track)
  @history.clear()
  @shows_lid = false
}

fn change_to(track: Track) {
  @current = Bench(track)
  @saved.change(progress => progress.record(track))
}

pub fn attempt(change: Change) {
  built = build(@railway.level, change.made_to(@railway.pieces)) catch fault {
    @current.refuse(Refusal { change, fault })
    return
  }

  put_down(built)
}

// This is one step to undo, if it changes anything.
fn put_down(built: Track) {
  if built.pieces == @railway.pieces {
    move_cursor(:at_end)
    dismiss_repairs()
  } else {
    @history.record(@railway)
    change_to(built)
  }
}

pub fn move_cursor(to: Cursor) { @current.move_cursor(to) }

pub fn toggle_selection(at: Size) {
  move_cursor(if @selected == at { :at_end } else { :instead_of(at) })
}

fn laying(piece: Piece) -> Change {
  match @cursor {
    :at_end => :swap(:insert(@railway.pieces.size, piece))
    :instead_of(at) => :swap(:exchange(at, piece))
    :before(at) => :swap(:insert(at, piece))
  }
}

// The row that laying this piece would make.
pub fn row_with(piece: Piece) -> List<Piece> { laying(piece).made_to(@railway.pieces) }

pub fn can_supply(piece: Piece) -> Bool {
  @railway.level.stock.spare(piece.kind, row_with(piece)) >= 0
}

pub fn lay(piece: Piece) { attempt(laying(piece)) }

// Puts the selected piece back in the box, or else the last one.
pub fn take_back() {
  if @railway.pieces.is_empty() { return }
  attempt(:swap(:remove(@selected else (@railway.pieces.size - 1))))
}

pub action ask_to_start_over() {
  skip if running

  agrees = await dialog.confirm(
    "Start this box over?",
    accept: "Start over",
    decline: "Keep my track",
    is_destructive: true,
  )
  if agrees and not catch_up() { start_over() }
}

// The question is about the track that was on the table when it was asked.
task withdraw_question {
  restart on @railway

  ask_to_start_over.stop()
}

pub fn start_over() { put_down(opening(@railway.level)) }

pub fn mend() {
  if @shown_repair is some(repair) { put_down(copy repair.mended) }
}

pub fn follow_hint() {
  advice = @hint else return
  pieces = match advice {
    :go_on(_, next) => @railway.pieces + [next]
    :go_back(keep, _) => @railway.pieces[..keep].list()
  }

  put_down(build(@railway.level, pieces) catch _ { panic("a hint can't be followed") })
}

// Whether the hint that's showing would send this piece back to the box.
pub fn is_astray(at: Size) -> Bool { @hint is some(:go_back(keep, _)) and at >= keep }

pub fn undo_change() {
  var track = copy @railway
  if @history.undo(edit track) { change_to(track) }
}

pub fn redo_change() {
  var track = copy @railway
  if @history.redo(edit track) { change_to(track) }
}

pub fn find_repairs() { @current.find_repairs() }
pub fn show_next_repair() { @current.show_next_repair() }
pub fn dismiss_repairs() { @current.dismiss_repairs() }
pub fn get_hint() { @current.get_hint() }
pub fn show_next_piece() { @current.show_next_piece() }
pub fn dismiss_hint() { @current.dismiss_hint() }
pub fn toggle_lid() { @shows_lid = not @shows_lid }
