import json
import test_tabs { css, open_blank_tab, open_tab, wait }
import ../levels
import ../older_saves { OlderSave }
import ../page_helpers { lay, open_older_save }

with test_tabs

test "the train sets off when the last piece goes in, and leaves when one comes out" {
  tab = open_tab("/")
  tab.set_frame_rate(10)
  lay(tab, "SDLLSL")
  expect tab.count(css(".car")) == 0
  lay(tab, "L")
  expect tab.is_visible("All aboard!") and tab.count(css(".car")) == 4
  wait(1s)
  expect tab.is_visible("Calling at Valley")
  wait(2s)
  expect tab.is_visible("Next stop: Larch Halt")

  tab.click("Take back")
  expect tab.count(css(".car")) == 0 and not tab.is_visible("All aboard!")
  tab.click("Undo")
  expect tab.is_visible("Next stop: Valley")
}

test "the train waits to be started for someone who wants less motion, and can be paused" {
  tab = open_blank_tab()
  tab.set_reduced_motion(true)
  tab.visit("/")
  tab.set_frame_rate(10)
  lay(tab, "SDLLSLL")
  wait(1s)
  expect tab.is_visible("Next stop: Valley")
  tab.click("Run")
  wait(1s)
  tab.click("Pause")
  wait(5s)
  expect tab.is_visible("Calling at Valley")
}

test "one box leads to the next, where a repair closes the near miss" {
  tab = open_tab("/")
  lay(tab, "SDLLSLL")
  tab.click("Whistle")
  tab.click("Next: The Last Gap")
  expect tab.count(css(".car")) == 0
  tab.click("Find a repair")
  tab.click("Mend it")
  expect tab.is_visible("All 20 pieces are down, and the ends meet exactly.")
}

test "picking a piece doesn't send the train back to the flag" {
  tab = open_tab("/")
  tab.set_frame_rate(10)
  lay(tab, "SDLLSLL")
  wait(3s)
  tab.click("Piece 5, straight")
  expect tab.is_visible("Next stop: Larch Halt")
}

test "finishing the only box that's left finishes the mountain" {
  others = levels.all[1..].map(level => level.id)
  tab = open_older_save(json.encode(OlderSave { finished: others }))
  lay(tab, "SDLLSLL")
  expect tab.is_visible("You've closed every railway on the mountain.")
}
