import test_tabs { css, open_tab }
import ../page_helpers { lay }

with test_tabs

test "the gauges follow the loose end" {
  tab = open_tab("/")
  expect tab.texts(css(".gauges dd"))
    == ["72.1 cm", "40 cm west", "60 cm south", "180°", "1 step down"]
  lay(tab, "SDL")
  expect tab.texts(css(".gauges dd"))
    == ["56.0 cm", "10√2 cm east", "40 + 10√2 cm south", "135° left", "0 steps"]
  expect tab.texts(css(".gauges .met dt")) == ["Height"]
}

test "arriving over the flag leaves a gap in height alone" {
  tab = open_tab("/")
  for _ in 0..3 { tab.click("Take back") }
  lay(tab, "LLSSLLLL")
  expect tab.texts(css(".gauges dd")) == ["0 cm", "0°", "1 step down"]
  expect tab.texts(css(".gauges .met dt")) == ["Position", "Heading"]
}

test "the goals and the signs agree on which stations are served" {
  tab = open_tab("/")
  expect tab.texts(css(".goals .met")) == ["Pass Valley height 0", "Pass Larch Halt height 1"]
  for _ in 0..5 { tab.click("Take back") }
  expect tab.texts(css(".goals li:not(.met)"))
    == ["Lay every piece 2 of 14", "Pass Larch Halt height 1", "Close the circuit"]
  expect tab.texts(css(".sign text")) == ["Valley ✓", "Larch Halt ▲1"]
  for _ in 0..2 { tab.click("Take back") }
  expect tab.is_visible("No track yet") and tab.count(css(".goals .met")) == 0
}

test "a circuit that leaves pieces over gets no train, and a repair finishes it" {
  tab = open_tab("/")
  for _ in 0..7 { tab.click("Take back") }
  lay(tab, "ULLSLLDLLSLL")
  expect tab.is_visible("Closed, but not finished") and tab.count(css(".car")) == 0
  expect tab.texts(css(".goals li:not(.met)"))
    == ["Lay every piece 12 of 14", "Pass Larch Halt height 1"]
  tab.click("Find a repair")
  tab.click("Mend it")
  expect tab.is_visible("All aboard!")
}

test "the goal of laying every piece is met only by the last one" {
  tab = open_tab("/")
  lay(tab, "SDLLSL")
  expect tab.texts(css(".goals li:not(.met)")) == ["Lay every piece 13 of 14", "Close the circuit"]
  lay(tab, "L")
  expect tab.count(css(".goals .met")) == 4
}
