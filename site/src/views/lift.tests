// What happens to a piece that's lifted in the strip, while other things go on.
import test_tabs { css, open_tab, wait }
import ../page_helpers { line, saved_line }

with test_tabs

test "Backspace doesn't turn a lifted piece into its neighbor" {
  tab = open_tab("/")
  tab.click("Piece 1, straight")
  tab.press_in("Move Piece 5, straight", "space")
  for key in ["backspace", "right", "space"] { tab.press(key) }
  expect line(tab) == "SULLLSL"
  tab.click("Undo")
  expect line(tab) == "SULLSLL" and tab.is_disabled("Undo")
}

test "a lift is called off when another tab takes out a piece" {
  (tab, other) = (open_tab("/"), open_tab("/"))
  tab.press_in("Move Piece 5, straight", "space")
  tab.press("right")
  expect tab.count(css(".lifted")) == 1
  for target in ["Piece 1, straight", "Take out 1"] { other.click(target) }
  wait(1s)
  expect tab.count(css(".lifted")) == 0
  tab.press("space")
  expect line(tab) == "ULLSLL" and saved_line(tab, "first-climb") == "ULLSLL"
}
