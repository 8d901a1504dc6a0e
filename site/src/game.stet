// The open box: its track, its Undo, and keeping those in step with the save and with other tabs.
//
// Two things know of help. The bench knows what this tab's track has had, and the save knows what
// the box has had in any tab. Both are needed, since another tab's Start over can clear the save
// before this one hears of it. The star is safe because only `change_to` asks for one, and it has
// just saved the bench's help with the track. The save gives no star to a box that's helped.
import extra/undo
import ./bench { Bench }
import ./level { Level }
import ./levels
import ./progress { opening }
import ./saves
import ./track { Track }

const box_ids = levels.all.map(level => level.id)

live saved = saves.store(on.news: match_save())
pub live finished_boxes = box_ids.filter(id => @saved.progress.of(id).has_tick)
pub live starred_boxes = box_ids.filter(id => @saved.progress.of(id).has_star)

// A track to undo or redo. If it had help, that comes back with it.
pub data Step { track: Track, had_help: Bool }

pub var current = saved_bench(@saved.progress.open_level())
pub var history = undo.History<Step>.new()

pub live railway = @current.track
pub live is_helped = @current.is_helped

pub fn shows_opening() -> Bool { @railway.pieces == @railway.level.opening }

pub fn open_box(level: Level) {
  if level.id == @railway.level.id { return }
  @saved.change(progress => progress.open(level))
  load(saved_bench(level))
}

fn saved_bench(level: Level) -> Bench {
  Bench(@saved.progress.track_for(level), @saved.progress.of(level.id).is_helped)
}

fn load(bench: Bench) {
  @current = bench
  @history.clear()
}

// This is one step to undo, if it changes anything.
pub fn put_down(built: Track, had_help: Bool = false) {
  if built.pieces == @railway.pieces {
    @current.move_cursor(:at_end)
    @current.dismiss_repairs()
  } else {
    @history.record(this_step())
    change_to(built, had_help)
  }
}

// `had_help` is for a track that brings help with it, as one from Undo or a link may.
fn change_to(track: Track, had_help: Bool) {
  if had_help { @current.count_as_helped() }

  // Saving takes in any news from another tab, which may replace the bench, so it comes first.
  next = @current.followed_by(track)
  @saved.change(progress => progress.record(track, next.is_helped))
  @current = next
  count_saved_help()
  if track.is_finished() { @saved.award_star(track) }
}

// This is one step to undo, even if it leaves the same pieces.
pub fn start_over() {
  level = copy @railway.level
  @history.record(this_step())
  @current = Bench(opening(level), false)
  @saved.change(progress => progress.start_over(level))
}

fn this_step() -> Step { Step { track: @railway, had_help: @is_helped } }

pub fn undo_change() {
  var step = this_step()
  if @history.undo(edit step) { change_to(step.track, step.had_help) }
}

pub fn redo_change() {
  var step = this_step()
  if @history.redo(edit step) { change_to(step.track, step.had_help) }
}

// For a change to the bench that isn't saved, such as picking a piece or hiding a hint.
pub fn adjust(change: fn(edit Bench)) { change(edit @current) }

pub fn ask_for_help(ask: fn(edit Bench)) {
  // News from another tab comes first, or saving could bring some that hides the help again.
  @saved.read_again()
  match_save()
  ask(edit @current)
  box = copy @railway.level.id
  if @current.shows_help() { @saved.change(progress => progress.record_help(box)) }
}

pub type News = same_track | new_track

// Another tab's save can be heard of late, so this reads the storage again.
pub fn check_other_tabs() -> News {
  shown = copy @railway.pieces
  @saved.read_again()
  match_save()
  if @railway.pieces == shown { :same_track } else { :new_track }
}

// Takes another tab's track or help. If this tab kept its own track and history, its next change
// would erase the other's work.
fn match_save() {
  theirs = saved_bench(@railway.level)
  has_started_over = @is_helped and not theirs.is_helped
  if theirs.track.pieces != @railway.pieces or has_started_over { load(theirs) }
  count_saved_help()
}

fn count_saved_help() {
  if @saved.progress.of(@railway.level.id).is_helped { @current.count_as_helped() }
}
