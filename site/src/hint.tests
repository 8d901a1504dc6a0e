import ./answers { answers_to }
import ./brute_force { spoiled }
import ./levels
import ./pieces { row, spell }
import ./repair { suggest }
import ./track { build }

fn hint_in(box: Int, letters: Str) -> Hint {
  level = levels.all[box - 1]
  advise(build(level, row(letters)), answers_to(level))
}

test hint_in {
  1, "SULLSLL"              => :go_on(3, :straight)
  1, "SULLSLLS"             => :go_on(2, :straight)
  1, "SULLSLLD"             => :go_on(1, :straight)
  1, "R"                    => :go_back(0, false)
  1, "SULLSLLSDLLLS"        => :go_back(11, true)
  2, "SLLLUUSDDLLLLLRRLRLL" => :go_back(7, true)
  2, "SLLLUUS"              => :go_on(5, :left)
  5, "LLLLLLLL"             => :go_back(2, false)
  6, "SULLS"                => :go_back(4, false)
}

expect hint_in(6, "SULL") is :go_on(8, _)
expect hint_in(7, "SS") is :go_on(826, _)

test "a repair that only closes the circuit isn't mentioned" {
  expect not suggest(build(levels.all[4], row("LLLLLLL"))).is_empty()
  expect hint_in(5, "LLLLLLL") == :go_back(2, false)
}

// Does as the hints say until the railway is finished. A step that's refused fails the test.
fn follow_hints(take track: Track) -> Text {
  answers = answers_to(track.level)
  for step in 0..=track.level.stock.total() + 1 {
    if track.is_finished() { return spell(track.pieces) }
    match advise(track, answers) {
      :go_on(_, next) => track = build(track.level, track.pieces + [next])
      :go_back(keep, _) => {
        expect step == 0
        track = build(track.level, track.pieces[..keep])
      }
    }
  }

  panic("the hints never finish the railway")
}

expect follow_hints(build(levels.all[0], row("SULLSLL"))) == "SULLSLLSSLLDLL"
expect follow_hints(build(levels.all[6], row("SS"))) == "SSULLLLLULULLsLLLRULLLSDRsSDLLLLLDRD"

test "from a spoiled line, the hints lead to a railway that keeps as much of it as any does" {
  set_time_limit(120s)
  (level, seed) = (levels.all[each(0..levels.all.size)], each(1..=12))
  track = spoiled(level, seed % 3 + 1, u64(seed))
  longest = answers_to(level).map(answer => answer.common_prefix(track.pieces).size).max()
  expect row(follow_hints(track)).common_prefix(track.pieces).size == longest
}
