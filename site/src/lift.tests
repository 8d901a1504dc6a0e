// What happens to a piece that's lifted in the strip, while other things go on.
import test_tabs { BrowserTab, css, open_tab, wait }
import ./keys
import ./page_helpers { announced, lay, line, must_start_over, save_unheard, saved_line, star_note }

with test_tabs

test "Backspace doesn't turn a lifted piece into its neighbor" {
  tab = open_tab("/")
  tab.click("Piece 1, straight")
  tab.press_in("Move Piece 5, straight", "space")
  for key in ["backspace", "right", "space"] { tab.press(key) }
  expect line(tab) == "SULLLSL"
  tab.click("Undo")
  expect line(tab) == "SULLSLL" and tab.is_disabled("Undo")
}

test "a lift is called off when another tab takes out a piece" {
  (tab, other) = (open_tab("/"), open_tab("/"))
  tab.press_in("Move Piece 5, straight", "space")
  tab.press("right")
  expect tab.count(css(".lifted")) == 1
  for target in ["Piece 1, straight", "Take out 1"] { other.click(target) }
  wait(1s)
  expect tab.count(css(".lifted")) == 0
  tab.press("space")
  expect line(tab) == "ULLSLL" and saved_line(tab, "first-climb") == "ULLSLL"
}

type Means = space | click | mouse | finger

const straight = "Piece 5, straight"
const handle = "Move Piece 5, straight"

// Opens SULLSLLS, with a step to undo and one to redo.
fn open_with_history() -> BrowserTab {
  tab = open_tab("/")
  tab.resize(1280, 800)
  for key in ["s", "d", "ctrl+z"] { tab.press(key) }
  tab
}

// Holds piece 5 where dropping it would make it piece 6, or else piece 4.
fn lift_piece(tab: BrowserTab, means: Means, goes_back: Bool = false) {
  (neighbor, x) = if goes_back { (css("#piece-4"), 5.0) } else { (css("#piece-6"), 25.0) }
  match means {
    :space | :click => {
      if means == :space { tab.press_in(handle, "space") } else { tab.click(handle) }
      tab.press(if goes_back { "left" } else { "right" })
    }
    :mouse => {
      tab.point_at(straight, 15.0, 15.0)
      tab.pointer_down()
      tab.point_at(neighbor, x, 15.0)
    }
    :finger => {
      tab.finger_down(straight, 15.0, 15.0)
      wait(1s)
      tab.finger_move(neighbor, x, 15.0)
    }
  }

  wait(100ms)
  expect tab.count(css(".lifted")) == 1
}

fn drop(tab: BrowserTab, means: Means) {
  match means {
    :space | :click => tab.press("space")
    :mouse => tab.pointer_up()
    :finger => tab.finger_up()
  }
}

test "however a piece is lifted, no key changes the track until it's dropped" {
  set_time_limit(120s)
  (tab, means) = (open_with_history(), Means.all[each(0..Means.all.size)])
  lift_piece(tab, means)
  for key in ["l", "r", "s", "h", "u", "d", "backspace", "ctrl+z", "ctrl+shift+z", "p"] {
    tab.press(key)
    expect saved_line(tab, "first-climb") == "SULLSLLS" and tab.count(css(".refusal p")) == 0
  }

  expect tab.count(css(".ghosts-lid")) == 1
  drop(tab, means)
  expect line(tab) == "SULLLSLS"
  tab.press("ctrl+z")
  expect line(tab) == "SULLSLLS"
}

test "however a piece is lifted, any other change to the track calls that off" {
  set_time_limit(120s)
  (tab, means) = (open_with_history(), Means.all[each(0..Means.all.size)])
  (button, expected): (Str?, Str) = each(
    (some("Take back"), "SULLSLL"),
    (some("Redo"), "SULLSLLSD"),
    (some("Box 2: The Last Gap"), "SLLLUUSDDLLLLLRRLRLL"),
    (none, "SULLSLLSD"),
  )
  lift_piece(tab, means)
  if button is some(target) { tab.press_in(target, "enter") } else { lay(open_tab("/"), "D") }
  wait(100ms)
  expect tab.count(css(".lifted")) == 0 and line(tab) == expected
  tab.press("backspace")
  drop(tab, means)
  expect line(tab) == expected[..expected.size - 1]
}

test "a lift doesn't carry over to another box that has the same pieces" {
  tab = open_tab("/")
  tab.click("Box 3: Round the Lake")
  tab.point_at("Piece 1, straight", 2.0, 15.0)
  tab.pointer_down()
  tab.point_at("Piece 1, straight", 25.0, 15.0)
  expect tab.count(css(".lifted")) == 1
  tab.press_in("Box 5: Short Measure", "enter")
  expect tab.count(css(".lifted")) == 0
}

test "a press that hasn't become a drag yet doesn't lift the piece's neighbor" {
  tab = open_with_history()
  tab.click("Piece 1, straight")
  tab.point_at(straight, 15.0, 15.0)
  tab.pointer_down()
  tab.press("backspace")
  tab.point_at("Piece 7, straight", 25.0, 15.0)
  wait(100ms)
  expect tab.count(css(".lifted")) == 0
  tab.pointer_up()
  expect line(tab) == "ULLSLLS"
}

test "a drop moves nothing if the track has changed in a tab that this one hasn't heard from" {
  tab = open_with_history()
  lift_piece(tab, :space)
  save_unheard(tab, "first-climb", "ULLSLLS")
  drop(tab, :space)
  expect line(tab) == "ULLSLLS" and saved_line(tab, "first-climb") == "ULLSLLS"
}

test "after a lift is canceled or called off, the keys and the next lift work" {
  tab = open_with_history()
  lift_piece(tab, :space)
  if each(true, false) {
    for key in ["escape", "backspace"] { tab.press(key) }
  } else {
    open_tab("/").click("Take back")
    wait(100ms)
  }

  lift_piece(tab, :space)
  drop(tab, :space)
  expect line(tab) == "SULLLSL" and tab.is_focused("Move Piece 6, straight")
}

test "with nothing lifted, the focus stays on its piece when the track changes" {
  tab = open_tab("/")
  tab.press_in(straight, "s")
  expect line(tab) == "SULLSLLS" and tab.is_focused(straight)
}

test "a piece can be moved when nothing can be saved" {
  tab = open_with_history()
  tab.set_storage_full(true)
  tab.press("d")
  lift_piece(tab, :space)
  drop(tab, :space)
  expect line(tab) == "SULLLSLSD"
}

test "a piece that's lifted can still be dropped after asking for a hint" {
  tab = open_tab("/")
  last = each("S", "U")
  lay(tab, last)
  lift_piece(tab, :space)
  tab.press("g")
  expect tab.is_visible(if last == "S" { "Show the next piece" } else { "Go back" })
  drop(tab, :space)
  expect line(tab) == "SULLLSL{last}" and tab.count(css(".advice")) == 0
}

test "a piece that's lifted can still be dropped after asking for a repair" {
  (name, expected) = each(
    ("Piece 10, left curve", "SLLLUUSDDLLLLLRRLRLL"),
    ("Piece 7, straight", "SLLLUUDSDLLLLLRRLRLL"),
  )
  tab = open_tab("/")
  tab.click("Box 2: The Last Gap")
  tab.press_in("Move {name}", "space")
  for key in ["right", "f"] { tab.press(key) }
  expect tab.is_visible("Mend it") and tab.is_visible(must_start_over)
  expect tab.count(css(".lifted")) == 1
  tab.press("space")
  expect line(tab) == expected and tab.count(css(".lifted")) == 0
  tab.press("f")
  expect tab.is_focused("Mend it")
}

// These three lines get a hint that goes on, one that goes back, and repairs.
test "no shortcut but Escape takes the keys from a lifted piece" {
  set_time_limit(120s)
  tab = open_tab("/")
  letters = each("SULLSLL", "SULLSLLU", "SULLSLLSDLLS")
  lay(tab, letters[7..])
  lift_piece(tab, each(Means.space, Means.mouse))
  focused = tab.name_of(css(":focus"))
  for command in keys.commands + keys.commands.reversed() {
    if command.id == :let_go { continue }
    tab.press(command.keys.replace("mod", "ctrl"))
    expect tab.name_of(css(":focus")) == focused and tab.count(css(".lifted")) == 1
  }
}

test "a repair that came during a lift gets the focus from the next F, and not from the cancel" {
  tab = open_tab("/")
  lay(tab, "SDLLS")
  lift_piece(tab, :space)
  for key in ["f", "escape"] { tab.press(key) }
  expect tab.is_focused(handle) and tab.is_visible("Mend it")
  tab.press("f")
  expect tab.is_focused("Mend it")
}

test "a hint that came during a lift gets the focus from neither the cancel nor the next G" {
  tab = open_tab("/")
  lift_piece(tab, :space)
  for key in ["g", "escape"] { tab.press(key) }
  expect line(tab) == "SULLSLL" and star_note(tab) == must_start_over and tab.is_focused(handle)
  expect tab.texts(css(".advice p")) == ["This line can still be finished, in 3 ways."]
  tab.press("g")
  expect tab.is_focused(handle)
  tab.press("s")
  expect line(tab) == "SULLSLLS" and tab.count(css(".advice")) == 0
}

test "a move in one box doesn't confuse the focus or the announcement in the next" {
  tab = open_tab("/")
  lift_piece(tab, :space)
  drop(tab, :space)
  expect line(tab) == "SULLLSL"
  for target in ["Undo", "Box 2: The Last Gap"] { tab.click(target) }
  tab.press_in("Move Piece 7, straight", "space")
  for key in ["right", "space"] { tab.press(key) }
  expect line(tab) == "SLLLUUDSDLLLLLRRLRLL" and tab.is_focused("Move Piece 8, straight")
  expect announced(tab) == "Dropped Piece 7, straight, 8 of 20 in Pieces."
}

test "a refused move leaves another piece picked" {
  tab = open_tab("/")
  tab.click("Piece 3, left curve")
  tab.press_in("Move Piece 2, ramp up", "space")
  for key in ["right", "right", "right", "right", "right", "space"] { tab.press(key) }
  expect tab.count(css(".refusal p")) == 1 and tab.is_focused("Move Piece 2, ramp up")
  expect tab.texts(css(".laid-piece[aria-pressed=true]")) == ["3"]
  tab.press("s")
  expect tab.texts(css(".refusal p")) == ["Piece 5 would hang off the table."]
  expect line(tab) == "SULLSLL"
}

test "a refused move is announced with its reason, and the next move as a drop" {
  tab = open_tab("/")
  tab.press_in("Move Piece 2, ramp up", "space")
  for key in ["right", "right", "right", "right", "right", "space"] { tab.press(key) }
  expect line(tab) == "SULLSLL" and tab.is_focused("Move Piece 2, ramp up")
  expect announced(tab).contains("Piece 5 would be in the lake. Climb a step to bridge it.")
  expect announced(tab).contains("Piece 2, ramp up is back at 2 of 7")
  expect not announced(tab).contains("7 of 7")
  lift_piece(tab, :space)
  drop(tab, :space)
  expect line(tab) == "SULLLSL" and announced(tab) == "Dropped Piece 5, straight, 6 of 7 in Pieces."
}

test "a lift that another tab calls off is announced as that" {
  tab = open_tab("/")
  lift_piece(tab, :space)
  open_tab("/").click("Take back")
  wait(1s)
  expect announced(tab) == called_off
}

type Ending = dropped | refused | canceled | track_changed | piece_gone | change_unheard

const called_off = "The track changed, so the move was called off."

// The track that's left, and what the strip announces.
table outcome(ending: Ending) -> (Str, Str) {
  :dropped        => ("SULLLSLS", "Dropped Piece 5, straight, 6 of 8 in Pieces.")
  :refused        => ("SULLSLLS", "Piece 4 would knock a station over. Piece 5, straight is back at 5 of 8.")
  :canceled       => ("SULLSLLS", "Canceled. Piece 5, straight is back at 5 of 8 in Pieces.")
  :track_changed  => ("SULLSLL", called_off)
  :piece_gone     => ("SU", called_off)
  :change_unheard => ("ULLSLLS", called_off)
}

fn end_move(tab: BrowserTab, means: Means, ending: Ending) {
  match ending {
    :dropped | :refused => {}
    :canceled => tab.press("escape")
    :track_changed => open_tab("/").press("backspace")
    :piece_gone => open_tab("/?box=first-climb&track=SU").click("Replace")
    :change_unheard => save_unheard(tab, "first-climb", "ULLSLLS")
  }

  wait(100ms)
  if means is :mouse | :finger or tab.count(css(".lifted")) == 1 { drop(tab, means) }
  wait(100ms)
}

fn strip_news(tab: BrowserTab) -> Text { tab.texts(css(".strip [aria-live]")).join("") }

test "however a move ends, the strip says truly how, and nothing else on the way" {
  set_time_limit(120s)
  (tab, means) = (open_with_history(), Means.all[each(0..Means.all.size)])
  ending = Ending.all[each(0..Ending.all.size)]
  (letters, news) = outcome(ending)
  lift_piece(tab, means, goes_back: ending == :refused)
  aiming = strip_news(tab)
  always(
    () => strip_news(tab) == aiming or strip_news(tab) == news,
    () => end_move(tab, means, ending),
  )
  expect line(tab) == letters and strip_news(tab) == news
  expect tab.count(css(".refusal p, .selected")) == if ending == :refused { 1 } else { 0 }
}

test "a move by two taps that's refused picks nothing, and is announced each time" {
  (tab, has_finger) = (open_with_history(), each(true, false))
  for _ in 0..2 {
    if has_finger { tab.tap(handle) } else { tab.click(handle) }
    expect strip_news(tab).starts_with("Picked up") and not strip_news(tab).contains("back at")
    if has_finger { tab.tap(css("#piece-4")) } else { tab.click(css("#piece-4")) }
    wait(1s)
    expect (line(tab), strip_news(tab)) == outcome(:refused) and tab.is_focused(handle)
    expect tab.count(css(".refusal p")) == 1 and tab.count(css(".selected")) == 0
  }
}
