import /site/src/answers { answers_to }
import /site/src/levels
import /site/src/pieces { spell }

// Lays every piece that the game would allow, as a very patient player might.
fn by_trying_everything(level: Level, pieces: [Piece]) -> List<Text> {
  track = build(level, pieces) catch _ { return [] }
  if track.is_finished() { return [spell(pieces)] }
  Piece.all.flat_map(piece => by_trying_everything(level, pieces + [piece]))
}

test "in the first box, the survey finds the same railways as trying everything" {
  set_time_limit(120s)
  level = levels.all[0]
  expect finished_rows(level).map(row => spell(row)) == by_trying_everything(level, [])
}

test "the smaller boxes have as many railways as the owner counted" {
  set_time_limit(120s)
  expect levels.all[..4].map(level => finished_rows(level).size) == [22, 192, 26, 89]
}

test "the page's answers are up to date in all but the last box, which slow/answers.sh checks" {
  set_time_limit(120s)
  level = levels.all[each(0..6)]
  expect answers_to(level) == finished_rows(level)
}
