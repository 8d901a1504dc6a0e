// The game in progress: the open box, its track, and the ways to change them.
import extra/undo
import ./bench { Bench, Cursor, Refusal }
import ./change { Change }
import ./level { Level }
import ./levels
import ./pieces { Piece }
import ./progress { Progress, opening }
import ./saves
import ./track { Track, build }

const box_ids = levels.all.map(level => level.id)

live saved = saves.store(on.news: match_save())
pub live finished_boxes = box_ids.filter(id => @saved.progress.of(id).has_tick)
pub live starred_boxes = box_ids.filter(id => @saved.progress.of(id).has_star)

pub type News = same_track | new_track

// A track to undo or redo. If it had help, that comes back with it.
pub data Step { track: Track, had_help: Bool }

var current = saved_bench(@saved.progress, @saved.progress.open_level())
pub var history = undo.History<Step>.new()

pub live railway = @current.track
pub live cursor = @current.cursor
pub live selected = @cursor.selected()
pub live refusal = @current.refusal
pub live repairs = @current.repairs
pub live repair_index = @current.repair_index
pub live shown_repair = @current.shown_repair()
pub live hint = @current.hint
pub live hinted_piece = @current.hinted_piece()
pub live shows_lid = @current.shows_lid()
pub live is_helped = @current.is_helped

// The piece in the box that the pointer is resting on, or that Tab has come to.
pub var considered: Piece? = none

pub fn consider(piece: Piece) { @considered = piece }

pub fn stop_considering(piece: Piece) {
  if @considered == piece { @considered = none }
}

fn saved_bench(progress: Progress, level: Level) -> Bench {
  Bench(progress.track_for(level), progress.of(level.id).is_helped)
}

pub fn shows_opening() -> Bool { @railway.pieces == @railway.level.opening }

pub fn open_box(level: Level) {
  if level.id == @railway.level.id { return }
  @saved.change(progress => progress.open(level))
  load(saved_bench(@saved.progress, level))
}

// If this tab kept its own track and history, its next change would erase the other tab's work.
fn match_save() {
  theirs = saved_bench(@saved.progress, @railway.level)
  has_started_over = @is_helped and not theirs.is_helped
  if theirs.track.pieces != @railway.pieces or has_started_over { load(theirs) }
  count_saved_help()
}

// Another tab's save can be heard of late, so this reads the storage again.
pub fn check_other_tabs() -> News {
  shown = copy @railway.pieces
  @saved.read_again()
  match_save()
  if @railway.pieces == shown { :same_track } else { :new_track }
}

fn load(bench: Bench) {
  @current = bench
  @history.clear()
}

// `had_help` is for a track that brings help with it, as one from Undo or a link may.
fn change_to(track: Track, had_help: Bool) {
  if had_help { @current.count_as_helped() }

  // Saving takes in any news from another tab, which may replace the bench, so it comes first.
  next = @current.followed_by(track)
  @saved.change(progress => progress.record(track, next.is_helped))
  @current = next
  count_saved_help()
  if track.is_finished() { @saved.award_star(track) }
}

fn count_saved_help() {
  if @saved.progress.of(@railway.level.id).is_helped { @current.count_as_helped() }
}

fn this_step() -> Step { Step { track: @railway, had_help: @is_helped } }

pub fn attempt(change: Change) {
  built = build(@railway.level, change.made_to(@railway.pieces)) catch fault {
    @current.refuse(Refusal { change, fault })
    return
  }

  put_down(built)
}

// This is one step to undo, if it changes anything.
pub fn put_down(built: Track, had_help: Bool = false) {
  if built.pieces == @railway.pieces {
    move_cursor(:at_end)
    dismiss_repairs()
  } else {
    @history.record(this_step())
    change_to(built, had_help)
  }
}

pub fn move_cursor(to: Cursor) { @current.move_cursor(to) }

pub fn toggle_selection(at: Size) {
  move_cursor(if @selected == at { :at_end } else { :instead_of(at) })
}

fn laying(piece: Piece) -> Change {
  match @cursor {
    :at_end => :swap(:insert(@railway.pieces.size, piece))
    :instead_of(at) => :swap(:exchange(at, piece))
    :before(at) => :swap(:insert(at, piece))
  }
}

// The row that laying this piece would make.
pub fn row_with(piece: Piece) -> List<Piece> { laying(piece).made_to(@railway.pieces) }

pub fn can_supply(piece: Piece) -> Bool {
  @railway.level.stock.spare(piece.kind, row_with(piece)) >= 0
}

pub fn lay(piece: Piece) { attempt(laying(piece)) }

// Puts the selected piece back in the box, or else the last one.
pub fn take_back() {
  if @railway.pieces.is_empty() { return }
  attempt(:swap(:remove(@selected else (@railway.pieces.size - 1))))
}

// This is one step to undo, even if it leaves the same pieces.
pub fn start_over() {
  level = copy @railway.level
  @history.record(this_step())
  @current = Bench(opening(level), false)
  @saved.change(progress => progress.start_over(level))
}

pub fn mend() {
  if @shown_repair is some(repair) { put_down(copy repair.mended) }
}

pub fn follow_hint() {
  advice = @hint else return
  pieces = match advice {
    :go_on(_, next) => @railway.pieces + [next]
    :go_back(keep, _) => @railway.pieces[..keep].list()
  }

  put_down(build(@railway.level, pieces) catch _ { panic("a hint can't be followed") })
}

// Whether the hint that's showing would send this piece back to the box.
pub fn is_astray(at: Size) -> Bool { @hint is some(:go_back(keep, _)) and at >= keep }

pub fn undo_change() {
  var step = this_step()
  if @history.undo(edit step) { change_to(step.track, step.had_help) }
}

pub fn redo_change() {
  var step = this_step()
  if @history.redo(edit step) { change_to(step.track, step.had_help) }
}

// This looks for news first, or saving could bring some that hides the help again.
fn ask_for_help(ask: fn(edit Bench)) {
  @saved.read_again()
  match_save()
  ask(edit @current)
  box = copy @railway.level.id
  if @current.shows_help() { @saved.change(progress => progress.record_help(box)) }
}

pub fn get_hint() { ask_for_help(bench => bench.get_hint()) }
pub fn find_repairs() { ask_for_help(bench => bench.find_repairs()) }
pub fn toggle_lid() { ask_for_help(bench => bench.toggle_lid()) }
pub fn show_next_repair() { @current.show_next_repair() }
pub fn dismiss_repairs() { @current.dismiss_repairs() }
pub fn show_next_piece() { @current.show_next_piece() }
pub fn dismiss_hint() { @current.dismiss_hint() }
