import test_tabs { css, open_tab, wait }
import ../page_helpers {
  lay, line, longest_line, open_helped, open_older_save, save_as_older_page, save_unheard,
  saved_line, start_over,
}

with test_tabs

test "each box keeps its own track, through a reload too" {
  tab = open_tab("/")
  lay(tab, "SD")
  tab.click("Box 3: Round the Lake")
  expect line(tab) == "S" and tab.is_disabled("Undo")
  lay(tab, "UL")
  tab.reload()
  expect line(tab) == "SUL" and tab.texts(css(".brief h2")) == ["Round the Lake"]
  tab.click("Box 1: First Climb")
  expect line(tab) == "SULLSLLSD"
}

test "a finished box keeps its tick when it's taken apart" {
  tab = open_tab("/")
  lay(tab, "SDLLSL")
  expect tab.count(css(".shelf .done")) == 0
  lay(tab, "L")
  start_over(tab)
  tab.reload()
  expect tab.texts(css(".shelf .done")) == ["1"]
}

test "the near miss in the second box doesn't count" {
  tab = open_tab("/")
  tab.click("Box 2: The Last Gap")
  expect tab.texts(css(".gauges dd"))
    == ["2.6 cm", "100 − 70√2 cm west", "30√2 − 40 cm south", "0°", "0 steps"]
  expect tab.texts(css(".goals li:not(.met)")) == ["Close the circuit"]
  expect tab.count(css(".shelf .done")) == 0
}

test "a saved track is loaded as far as it keeps the rules" {
  (letters, loaded) = each(("SUL", "SUL"), ("SDU", "S"), ("s", ""), ("S?", "SULLSLL"))
  expect line(open_helped("first-climb", letters)) == loaded
}

test "two tabs build on each other's work" {
  (first, second) = (open_tab("/"), open_tab("/"))
  lay(first, "S")
  wait(1s)
  lay(second, "D")
  wait(1s)
  expect line(first) == "SULLSLLSD" and first.is_disabled("Undo")
  second.click("Box 3: Round the Lake")
  lay(second, "U")
  lay(first, "L")
  wait(1s)
  expect line(first) == "SULLSLLSDL" and line(second) == "SU"
}

test "the game goes on when nothing can be saved" {
  tab = open_tab("/")
  tab.set_storage_full(true)
  lay(tab, "SD")
  expect line(tab) == "SULLSLLSD"
  for box in ["Box 3: Round the Lake", "Box 1: First Climb"] { tab.click(box) }
  expect line(tab) == "SULLSLLSD"
}

test "a save that makes no sense opens the first box, which can be played and saved" {
  tab = open_older_save(each("", "[", `{"tracks":7}`, `{"open_box":"attic"}`))
  lay(tab, "S")
  tab.reload()
  expect line(tab) == "SULLSLLS"
}

test "an undo and a redo are saved too" {
  tab = open_tab("/")
  lay(tab, "SD")
  tab.click("Undo")
  expect line(open_tab("/")) == "SULLSLLS"
  tab.click("Redo")
  expect line(open_tab("/")) == "SULLSLLSD"
}

test "opening a box doesn't erase a track that this tab hasn't heard of yet" {
  tab = open_tab("/")
  if each(true, false) {
    save_unheard(tab, "summit", "SSULL")
  } else {
    save_as_older_page(tab, `{"tracks":{"summit":"SSULL"}}`, is_heard: false)
  }

  tab.click("Box 7: The Summit Line")
  expect saved_line(tab, "summit") == "SSULL" and line(tab) == "SSULL"
}

test "only a change to a track replaces the one that's saved" {
  set_time_limit(120s)

  // The page can't spell this, so any write would show.
  tab = open_helped("first-climb", "S?")
  for key in ["ctrl+z", "ctrl+shift+z", "f", "g", "p", "h", "escape"] {
    tab.press(key)
    expect saved_line(tab, "first-climb") == "S?"
  }

  for target in ["Box 2: The Last Gap", "Box 1: First Climb", "Piece 1, straight", "Straight"] {
    tab.press_in(target, "enter")
    expect saved_line(tab, "first-climb") == "S?"
  }

  lay(tab, "S")
  expect saved_line(tab, "first-climb") == "SULLSLLS"
}

test "one bad piece at the end of a saved track doesn't lose the rest" {
  expect line(open_helped("summit", "{longest_line}S")) == longest_line
}

test "the last box doesn't invite a peek, which would cost its star" {
  tab = open_tab("/")
  tab.click("Box 7: The Summit Line")
  expect tab.texts(css(".brief p")) == ["Thirty-six pieces, five stations and four steps to climb."]
}
