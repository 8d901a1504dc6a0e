// The page asks before it takes away a track, for Start over or for a link.
import widgets/dialog
import ./game

// The question is about the track on the table, so it's withdrawn if that changes.
pub fn ask_first(question: Str, accept: Str, go_ahead: fn()) {
  shown = copy game.railway
  await race(
    () => await ask(question, accept, go_ahead),
    () => { await until game.railway != shown },
  )
}

fn ask(question: Str, accept: Str, go_ahead: fn()) {
  agrees =
    await dialog.confirm(question, accept: accept, decline: "Keep my track", is_destructive: true)
  if agrees and game.check_other_tabs() == :same_track { go_ahead() }
}

pub action ask_to_start_over() {
  skip if running

  await ask_first("Start this box over?", "Start over", () => game.start_over())
}
