// Plays in two tabs, and compares each with a model that keeps a track as its letters.
import json
import random
import test_tabs { BrowserTab, css, open_tab, wait }
import ./levels
import ./older_saves { OlderSave }
import ./page_helpers { can_earn, line, must_start_over, save_as_older_page, star_note }
import ./pieces { Piece, row, spell }
import ./repair
import ./track { build }

with test_tabs

type Seat = first | second

type Move =
  | lay(Piece)
  | take_back
  | undo
  | redo
  | search
  | mend
  | other_box
  | reload
  | hint
  | peek
  | start_over
  | finish
  | link(Visit)

// A link to open, and the player's answer if there's a question.
data Visit { box: Int, letters: Text, is_unaided: Bool, agrees: Bool }

const nearly_done: List<Text> = ["SULLSLLSDLLS", "SLLLUULSDDLLLLLRRR"]

data Kept {
  box: Int = 0,
  lines: List<Text> = nearly_done,
  // The game begins with an older save, which has a track in each box.
  helped: List<Bool> = [true, true],
  ticked: List<Bool> = [false, false],
  starred: List<Bool> = [false, false],
}

data Player {
  box: Int = 0,
  // Each has a line, and whether this is a Start over of a box that was helped.
  undos: List<(Text, Bool)> = [],
  redos: List<Text> = [],
  // What the repair that's showing would make.
  offer: Text? = none,
  has_hint: Bool = false,
  is_peeking: Bool = false,
}

fn built(box: Int, letters: Str) -> Track? {
  build(levels.all[box], row(letters)) catch _ { return none }
}

fn Kept.is_finished(self, box: Int) -> Bool {
  built(box, @lines[box]) is some(it) and it.is_finished()
}

// What's left to lay, if the line is on its way to the lid's answer.
fn rest_of_lid(box: Int, letters: Str) -> List<Piece> {
  levels.all[box].lid.strip_prefix(row(letters)) else []
}

fn Player.change_to(edit self, letters: Str, edit kept: Kept) {
  if built(@box, letters) is none { return }
  self = Player { box: @box, undos: @undos + [(kept.lines[@box], false)], is_peeking: @is_peeking }
  @save(letters, edit kept)
}

fn Player.save(edit self, letters: Str, edit kept: Kept) {
  @offer = none
  @has_hint = false
  kept.box = @box
  kept.lines[@box] = letters
  if kept.is_finished(@box) {
    kept.ticked[@box] = true
    if not kept.helped[@box] { kept.starred[@box] = true }
  }
}

fn Player.play(edit self, move: Move, edit kept: Kept) {
  now = copy kept.lines[@box]
  match move {
    :lay(piece) => @change_to("{now}{piece.letter}", edit kept)
    :take_back => if now != "" { @change_to(now[..now.size - 1], edit kept) }
    :undo => if @undos.pop() is some((letters, was_helped)) {
      if was_helped { kept.helped[@box] = true }
      @redos.push(now)
      @save(letters, edit kept)
    }
    :redo => if @redos.pop() is some(letters) {
      @undos.push((now, false))
      @save(letters, edit kept)
    }
    :search => {
      found = repair.suggest(built(@box, now) else panic("the model broke a rule"))
      @offer = found.first().map(it => spell(it.mended.pieces))
      @has_hint = false
    }
    :mend => if @offer.take() is some(letters) { @change_to(letters, edit kept) }
    :other_box => {
      self = Player { box: 1 - @box }
      kept.box = @box
    }
    :reload => self = Player { box: kept.box }
    :hint => if not kept.is_finished(@box) {
      @has_hint = true
      @offer = none
    }
    :peek => @is_peeking = not @is_peeking
    :start_over => {
      opening_line = spell(levels.all[@box].opening)
      if now == opening_line and not kept.helped[@box] { return }
      self = Player { box: @box, undos: @undos + [(now, kept.helped[@box])] }
      kept.helped[@box] = false
      @save(opening_line, edit kept)
    }
    :finish => for piece in rest_of_lid(@box, now) { @play(:lay(piece), edit kept) }
    :link(link) => {
      self = Player { box: link.box }
      kept.box = link.box
      there = copy kept.lines[@box]
      if there != link.letters and (there == spell(levels.all[@box].opening) or link.agrees) {
        if not link.is_unaided { kept.helped[@box] = true }
        @change_to(link.letters, edit kept)
      }
    }
  }

  if @has_hint or @offer is not none or @sees_lid(kept) { kept.helped[@box] = true }
}

fn Player.sees_lid(self, kept: Kept) -> Bool { @is_peeking and not kept.is_finished(@box) }

fn play_on(tab: BrowserTab, move: Move, player: Player) {
  match move {
    :lay(piece) => tab.press(if piece == :short { "h" } else { "{piece.letter}".lower_ascii() })
    :take_back => tab.press("backspace")
    :undo => tab.press("ctrl+z")
    :redo => tab.press("ctrl+shift+z")
    :search => tab.press("f")
    :mend => if player.offer is not none { tab.click("Mend it") }
    :other_box => tab.click(css(".shelf button", text: "{2 - player.box}"))
    :reload => tab.reload()
    :hint => tab.press("g")
    :peek => tab.press("p")
    :start_over => if tab.is_enabled("Start over") { page_helpers.start_over(tab) }
    :finish => for piece in rest_of_lid(player.box, line(tab)) { play_on(tab, :lay(piece), player) }
    :link(link) => {
      mark = if link.is_unaided { "&unaided=1" } else { "" }
      tab.visit("/?box={levels.all[link.box].id}&track={link.letters}{mark}")
      if tab.is_visible("Replace") {
        tab.click(if link.agrees { "Replace" } else { "Keep my track" })
      }
    }
  }
}

fn expect_same_as_model(moves: [(Seat, Move)]) -> ignorable Kept {
  tracks = Map.of([0, 1], box => (levels.all[box].id, nearly_done[box]))
  first = open_tab("/")
  save_as_older_page(first, json.encode(OlderSave { tracks }))
  tabs = [first, open_tab("/")]
  var kept = Kept {}, players = [Player {}, Player {}]
  for (seat, move) in moves {
    (mover, other, before) = (Int(seat), 1 - Int(seat), copy kept)
    play_on(tabs[mover], move, players[mover])
    players[mover].play(move, edit kept)
    box = players[other].box
    if kept.lines[box] != before.lines[box] or (before.helped[box] and not kept.helped[box]) {
      players[other] = Player { box }
    }

    wait(50ms)
    for i, player in players {
      expect line(tabs[i]) == kept.lines[player.box]
      expect tabs[i].texts(css(".brief h2")) == [levels.all[player.box].name]
      expect tabs[i].is_disabled("Undo") == player.undos.is_empty()
      expect tabs[i].is_disabled("Redo") == player.redos.is_empty()
      expect tabs[i].is_visible("Mend it") == (player.offer is not none)
      expect_same_help(tabs[i], player, kept)
    }
  }

  kept
}

fn expect_same_help(tab: BrowserTab, player: Player, kept: Kept) {
  expect (tab.count(css(".advice")) == 1) == player.has_hint
  expect (tab.count(css(".ghosts-lid")) == 1) == player.sees_lid(kept)
  note = if kept.helped[player.box] { must_start_over } else { can_earn }
  expect star_note(tab) == if kept.starred[player.box] { "" } else { note }
  for box in 0..2 {
    name = tab.name_of(css(".shelf button", text: "{box + 1}"))
    expect (name.contains(", finished"), name.ends_with(" unaided"))
      == (kept.ticked[box], kept.starred[box])
  }
}

// A page takes a while to open, so a few long games cover more than many short ones.
test "two tabs agree with the model through a long game" {
  set_time_limit(120s)
  var dice = random.new(each(1, 2, 3, 4, 5, 6)), moves = List<(Seat, Move)>()
  for _ in 0..10 {
    seat = Seat.all[dice.below(2)]
    for _ in 0..4 {
      piece = Piece.all[dice.below(Piece.all.size)]
      choices: List<Move> = [
        :lay(piece),
        :take_back,
        :undo,
        :redo,
        :search,
        :search,
        :mend,
        :mend,
        :other_box,
        :reload,
      ]
      moves.push((seat, choices[dice.below(choices.size)]))
    }
  }

  expect_same_as_model(moves)
}

test "two tabs agree with the model on help and stars" {
  set_time_limit(120s)
  var dice = random.new(each(1, 2, 3, 4)), moves = List<(Seat, Move)>()
  choices: List<Move> = [
    :hint, :peek, :search, :undo, :undo, :redo, :take_back, :reload, :other_box,
  ]
  for _ in 0..5 {
    moves.push((Seat.all[dice.below(2)], :start_over))
    for _ in 0..3 {
      moves.push((Seat.all[dice.below(2)], choices[dice.below(choices.size)]))
    }

    moves.push((Seat.all[dice.below(2)], :finish))
  }

  expect expect_same_as_model(moves).ticked.has(true)
}

test "two tabs agree with the model on links" {
  set_time_limit(120s)
  var dice = random.new(each(1, 2, 3, 4)), moves = List<(Seat, Move)>()
  choices: List<Move> = [:start_over, :start_over, :undo, :redo, :peek, :finish]
  for _ in 0..6 {
    (seat, box) = (Seat.all[dice.below(2)], dice.below(2))
    lines = [spell(levels.all[box].opening), nearly_done[box], spell(levels.all[box].lid)]
    (is_unaided, agrees) = (dice.below(2) == 0, dice.below(3) > 0)
    moves.push((seat, :link(Visit { box, letters: lines[dice.below(3)], is_unaided, agrees })))
    for _ in 0..2 { moves.push((seat, choices[dice.below(choices.size)])) }
  }

  // However the game went, an unaided railway earns a star in a box that has started over.
  whole = Visit { box: 0, letters: spell(levels.all[0].lid), is_unaided: true, agrees: false }
  moves += [(:first, :link(whole)), (:first, :start_over), (:second, :link(whole))]
  expect expect_same_as_model(moves).starred[0]
}
