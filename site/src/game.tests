// Plays in two tabs, and compares each with a model that keeps a track as its letters.
import json
import random
import test_tabs { BrowserTab, css, open_tab, wait }
import ./levels
import ./page_helpers { line }
import ./pieces { row, spell }
import ./repair

with test_tabs

type Seat = first | second
type Move = lay(Piece) | take_back | undo | redo | search | mend | other_box | reload

const nearly_done: List<Text> = ["SULLSLLSDLLS", "SLLLUULSDDLLLLLRRR"]

data Kept { box: Int = 0, lines: List<Text> = nearly_done }

data Player {
  box: Int = 0,
  undos: List<Text> = [],
  redos: List<Text> = [],
  // What the repair that's showing would make.
  offer: Text? = none,
}

fn built(box: Int, letters: Str) -> Track? {
  build(levels.all[box], row(letters)) catch _ { return none }
}

fn Player.change_to(edit self, letters: Str, edit kept: Kept) {
  if built(@box, letters) is none { return }
  self = Player { box: @box, undos: @undos + [kept.lines[@box]] }
  @save(letters, edit kept)
}

fn Player.save(edit self, letters: Str, edit kept: Kept) {
  @offer = none
  kept.box = @box
  kept.lines[@box] = letters
}

fn Player.play(edit self, move: Move, edit kept: Kept) {
  now = copy kept.lines[@box]
  match move {
    :lay(piece) => @change_to("{now}{piece.letter}", edit kept)
    :take_back => if now != "" { @change_to(now[..now.size - 1], edit kept) }
    :undo => if @undos.pop() is some(letters) {
      @redos.push(now)
      @save(letters, edit kept)
    }
    :redo => if @redos.pop() is some(letters) {
      @undos.push(now)
      @save(letters, edit kept)
    }
    :search => {
      found = repair.suggest(built(@box, now) else panic("the model broke a rule"))
      @offer = found.first().map(it => spell(it.mended.pieces))
    }
    :mend => if @offer.take() is some(letters) { @change_to(letters, edit kept) }
    :other_box => {
      self = Player { box: 1 - @box }
      kept.box = @box
    }
    :reload => self = Player { box: kept.box }
  }
}

fn play_on(tab: BrowserTab, move: Move, player: Player) {
  match move {
    :lay(piece) => tab.press(if piece == :short { "h" } else { "{piece.letter}".lower_ascii() })
    :take_back => tab.press("backspace")
    :undo => tab.press("ctrl+z")
    :redo => tab.press("ctrl+shift+z")
    :search => tab.press("f")
    :mend => if player.offer is not none { tab.click("Mend it") }
    :other_box => tab.click(css(".shelf button", text: "{2 - player.box}"))
    :reload => tab.reload()
  }
}

fn expect_same_as_model(moves: [(Seat, Move)]) {
  tracks = Map.of([0, 1], box => (levels.all[box].id, nearly_done[box]))
  first = open_tab("/")
  first.store(:local, "mountain-railway", json.encode(Progress { tracks }))
  tabs = [first, open_tab("/")]
  var kept = Kept {}, players = [Player {}, Player {}]
  for (seat, move) in moves {
    (mover, other, before) = (Int(seat), 1 - Int(seat), copy kept.lines)
    play_on(tabs[mover], move, players[mover])
    players[mover].play(move, edit kept)
    box = players[other].box
    if kept.lines[box] != before[box] { players[other] = Player { box } }
    wait(50ms)
    for i, player in players {
      expect line(tabs[i]) == kept.lines[player.box]
      expect tabs[i].texts(css(".brief h2")) == [levels.all[player.box].name]
      expect tabs[i].is_disabled("Undo") == player.undos.is_empty()
      expect tabs[i].is_disabled("Redo") == player.redos.is_empty()
      expect tabs[i].is_visible("Mend it") == (player.offer is not none)
    }
  }
}

// A page takes a while to open, so a few long games cover more than many short ones.
test "two tabs agree with the model through a long game" {
  set_time_limit(120s)
  var dice = random.new(each(1, 2, 3, 4, 5, 6)), moves = List<(Seat, Move)>()
  for _ in 0..10 {
    seat = Seat.all[dice.below(2)]
    for _ in 0..4 {
      piece = Piece.all[dice.below(Piece.all.size)]
      choices: List<Move> = [
        :lay(piece),
        :take_back,
        :undo,
        :redo,
        :search,
        :search,
        :mend,
        :mend,
        :other_box,
        :reload,
      ]
      moves.push((seat, choices[dice.below(choices.size)]))
    }
  }

  expect_same_as_model(moves)
}
