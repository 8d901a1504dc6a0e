// Hints, repairs and the lid: asking for them, and doing as they say.
import ./game
import ./track { build }

pub live repairs = game.current.repairs
pub live repair_index = game.current.repair_index
pub live shown_repair = game.current.shown_repair()
pub live hint = game.current.hint
pub live hinted_piece = game.current.hinted_piece()
pub live shows_lid = game.current.shows_lid()

pub fn get_hint() { game.ask_for_help(bench => bench.get_hint()) }
pub fn find_repairs() { game.ask_for_help(bench => bench.find_repairs()) }
pub fn toggle_lid() { game.ask_for_help(bench => bench.toggle_lid()) }
pub fn show_next_repair() { game.adjust(bench => bench.show_next_repair()) }
pub fn dismiss_repairs() { game.adjust(bench => bench.dismiss_repairs()) }
pub fn show_next_piece() { game.adjust(bench => bench.show_next_piece()) }
pub fn dismiss_hint() { game.adjust(bench => bench.dismiss_hint()) }

pub fn mend() {
  if @shown_repair is some(repair) { game.put_down(copy repair.mended) }
}

pub fn follow_hint() {
  advice = @hint else return
  pieces = match advice {
    :go_on(_, next) => game.railway.pieces + [next]
    :go_back(keep, _) => game.railway.pieces[..keep].list()
  }

  game.put_down(build(game.railway.level, pieces) catch _ { panic("a hint can't be followed") })
}

// Whether the hint that's showing would send this piece back to the box.
pub fn is_astray(at: Size) -> Bool { @hint is some(:go_back(keep, _)) and at >= keep }
