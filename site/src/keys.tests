import test_tabs { css, open_tab }
import ./page_helpers { line }

with test_tabs

test "a railway can be built from the keyboard" {
  tab = open_tab("/")
  tab.click("Box 7: The Summit Line")
  for key in ["backspace", "u", "r", "h", "r", "d", "l", "backspace"] { tab.press(key) }
  expect line(tab) == "SURsRD"
  tab.press("ctrl+z")
  expect line(tab) == "SURsRDL"
  tab.press("ctrl+shift+z")
  expect line(tab) == "SURsRD"
}

test "the keys ask for help, and let go of a piece" {
  tab = open_tab("/")
  for key in ["f", "p"] { tab.press(key) }
  expect tab.count(css(".no-repair")) == 1 and tab.count(css(".ghosts-lid path")) == 7
  tab.click("Piece 3, left curve")
  for key in ["escape", "s"] { tab.press(key) }
  expect line(tab) == "SULLSLLS"
}

test "a key can't lay a piece that isn't in the box" {
  tab = open_tab("/")
  tab.press("h")
  expect tab.is_visible("There's no short straight left in the box.") and line(tab) == "SULLSLL"
}

test "keys lay nothing while the rules are open" {
  tab = open_tab("/")
  tab.click("How to play")
  expect tab.is_visible("Lay a ramp down")
  tab.press("d")
  tab.click("Close")
  expect line(tab) == "SULLSLL"
}

test "the keys do no harm on an empty table" {
  tab = open_tab("/")
  tab.click("Box 3: Round the Lake")
  for key in ["backspace", "backspace", "f"] { tab.press(key) }
  expect line(tab) == "" and tab.count(css(".no-repair")) == 1
  tab.press("ctrl+z")
  expect line(tab) == "S"
}
