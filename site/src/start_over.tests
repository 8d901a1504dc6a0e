import test_tabs { css, open_tab, wait }
import ./page_helpers {
  can_earn, lay, line, longest_railway, must_start_over, open_helped, save_unheard, saved_line,
  star_note, start_over,
}

with test_tabs

const question = "Start this box over?"

test "one press of Start over doesn't lose a finished railway" {
  tab = open_helped("summit", longest_railway)
  tab.click("Start over")
  tab.reload()
  expect line(tab) == longest_railway
}

test "Start over asks first, and is then one step to undo" {
  tab = open_tab("/")
  lay(tab, "SD")
  for target in ["Undo", "Start over"] { tab.click(target) }
  expect tab.is_visible(question) and tab.is_focused("Keep my track")
  expect tab.texts(css("dialog button")).sorted() == ["Keep my track", "Start over"]
  for key in ["l", "escape"] { tab.press(key) }
  expect not tab.is_visible(question) and line(tab) == "SULLSLLS"
  tab.click("Redo")
  expect line(tab) == "SULLSLLSD"
  start_over(tab)
  expect line(tab) == "SULLSLL"
  if each(true, false) { tab.click("Undo") } else { tab.press("ctrl+z") }
  expect line(tab) == "SULLSLLSD"
}

test "keeping the track changes nothing" {
  tab = open_helped("first-climb", "SULLSLLSLL")
  for key in ["s", "backspace", "ctrl+z", "f"] { tab.press(key) }
  for target in ["Another", "Piece 5, straight"] { tab.click(target) }
  before = tab.screen()
  tab.click("Start over")
  if each(true, false) { tab.click("Keep my track") } else { tab.press("escape") }
  expect tab.screen() == before and tab.is_focused("Start over")
  expect tab.is_visible("Repair 2 of 2") and tab.is_visible("Take out 5")
  expect tab.is_enabled("Undo") and tab.is_enabled("Redo")
}

test "the game's keys do nothing while the question is open, even after a click beside it" {
  set_time_limit(120s)
  tab = open_tab("/")
  for key in ["s", "d", "ctrl+z"] { tab.press(key) }
  tab.click("Start over")
  if each(false, true) {
    tab.point_at(css("dialog"), -50.0, -50.0)
    tab.pointer_down()
    tab.pointer_up()
  }

  for key in ["l", "r", "s", "h", "u", "d", "backspace", "ctrl+z", "ctrl+shift+z", "f", "g", "p"] {
    tab.press(key)
    expect tab.is_visible(question) and saved_line(tab, "first-climb") == "SULLSLLS"
  }

  tab.press("escape")
  expect not tab.is_visible(question)
    and tab.count(css(".refusal p, .no-repair, .advice, .ghosts")) == 0
}

test "the question closes unanswered when another tab changes this box's track" {
  (tab, other) = (open_tab("/"), open_tab("/"))
  lay(tab, "S")
  tab.click("Start over")
  wait(1s)
  lay(other, "D")
  wait(1s)
  expect not tab.is_visible(question) and line(tab) == "SULLSLLSD" and line(other) == "SULLSLLSD"
  start_over(tab)
  expect line(tab) == "SULLSLL"
}

test "the question stays open when another tab plays another box" {
  (tab, other) = (open_tab("/"), open_tab("/"))
  lay(tab, "S")
  tab.click("Start over")
  other.click("Box 3: Round the Lake")
  lay(other, "U")
  wait(1s)
  expect tab.is_visible(question)
}

test "a peek in another tab leaves the question open, and its help comes back with Undo" {
  (tab, other) = (open_tab("/?box=round-the-lake&track=SUL&unaided=1"), open_tab("/"))
  tab.click("Start over")
  other.click("Peek at the lid")
  wait(1s)
  expect tab.is_visible(question) and other.count(css(".ghosts-lid")) == 1
  tab.click(css("dialog button", text: "Start over"))
  wait(1s)
  for it in [tab, other] {
    expect line(it) == "S" and star_note(it) == can_earn and it.count(css(".ghosts-lid")) == 0
  }

  tab.click("Undo")
  wait(1s)
  for it in [tab, other] {
    expect line(it) == "SUL" and star_note(it) == must_start_over
  }
}

test "agreeing doesn't lose a newer track that this tab hasn't heard of" {
  tab = open_helped("first-climb", "SULLSLLS")
  tab.click("Start over")
  save_unheard(tab, "first-climb", "SULLSLLSD")
  tab.click(css("dialog button", text: "Start over"))
  expect line(tab) == "SULLSLLSD" and saved_line(tab, "first-climb") == "SULLSLLSD"
}
