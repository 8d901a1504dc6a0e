import test_tabs { css, open_blank_tab, open_tab, wait }
import ./levels
import ./page_helpers {
  lay, line, longest_line, must_start_over, open_helped, save_as_older_page, save_unheard,
  saved_line, star_note, starred,
}
import ./pieces { spell }

with test_tabs

const two_boxes_played: List<(Text, Text)> = [
  (
    "mountain-railway/first-climb/line",
    `{"letters":"SULLSLLSDLLSLL","had_help":false,"replaces":{"is_helped":false}}`,
  ),
  ("mountain-railway/first-climb/star", "true"),
  ("mountain-railway/first-climb/tick", "true"),
  ("mountain-railway/open-box", `"spiral"`),
  ("mountain-railway/spiral/help", "true"),
  (
    "mountain-railway/spiral/line",
    `{"letters":"SULL","had_help":false,"replaces":{"is_helped":false}}`,
  ),
]

test "play writes exactly these keys and texts" {
  tab = open_tab("/")
  for key in ["s", "d", "l", "l", "s", "l", "l"] { tab.press(key) }
  tab.click("Box 6: The Spiral")
  for key in ["u", "l", "l", "g"] { tab.press(key) }
  keys = tab.stored_keys(:local).filter(key => key.starts_with("mountain-railway")).sorted()
  expect keys == two_boxes_played.map(it => it.0)
  for (key, text) in two_boxes_played { expect tab.stored(:local, key) == text }
}

test "a browser that's given just those keys opens with all that they hold" {
  tab = open_blank_tab()
  for (key, text) in two_boxes_played { tab.store(:local, key, text) }
  tab.visit("/")
  expect tab.texts(css(".brief h2")) == ["The Spiral"]
  expect line(tab) == "SULL" and star_note(tab) == must_start_over
  tab.click(starred)
  expect line(tab) == "SULLSLLSDLLSLL"
}

test "each box keeps its own track, through a reload too" {
  tab = open_tab("/")
  lay(tab, "SD")
  tab.click("Box 3: Round the Lake")
  expect line(tab) == "S" and tab.is_disabled("Undo")
  lay(tab, "UL")
  tab.reload()
  expect line(tab) == "SUL" and tab.texts(css(".brief h2")) == ["Round the Lake"]
  tab.click("Box 1: First Climb")
  expect line(tab) == "SULLSLLSD"
}

test "an undo and a redo are saved too" {
  tab = open_tab("/")
  lay(tab, "SD")
  tab.click("Undo")
  expect line(open_tab("/")) == "SULLSLLS"
  tab.click("Redo")
  expect line(open_tab("/")) == "SULLSLLSD"
}

test "a saved track is loaded as far as it keeps the rules" {
  (letters, loaded) = each(("SUL", "SUL"), ("SDU", "S"), ("s", ""), ("S?", "SULLSLL"))
  expect line(open_helped("first-climb", letters)) == loaded
}

test "one bad piece at the end of a saved track doesn't lose the rest" {
  expect line(open_helped("summit", "{longest_line}S")) == longest_line
}

test "only a change to a track replaces the one that's saved" {
  set_time_limit(120s)

  // The page can't spell this, so any write would show.
  tab = open_helped("first-climb", "S?")
  for key in ["ctrl+z", "ctrl+shift+z", "f", "g", "p", "h", "escape"] {
    tab.press(key)
    expect saved_line(tab, "first-climb") == "S?"
  }

  for target in ["Box 2: The Last Gap", "Box 1: First Climb", "Piece 1, straight", "Straight"] {
    tab.press_in(target, "enter")
    expect saved_line(tab, "first-climb") == "S?"
  }

  lay(tab, "S")
  expect saved_line(tab, "first-climb") == "SULLSLLS"
}

test "two tabs build on each other's work" {
  (first, second) = (open_tab("/"), open_tab("/"))
  lay(first, "S")
  wait(1s)
  lay(second, "D")
  wait(1s)
  expect line(first) == "SULLSLLSD" and first.is_disabled("Undo")
  second.click("Box 3: Round the Lake")
  lay(second, "U")
  lay(first, "L")
  wait(1s)
  expect line(first) == "SULLSLLSDL" and line(second) == "SU"
}

test "opening a box doesn't erase a track that this tab hasn't heard of yet" {
  tab = open_tab("/")
  if each(true, false) {
    save_unheard(tab, "summit", "SSULL")
  } else {
    save_as_older_page(tab, `{"tracks":{"summit":"SSULL"}}`, is_heard: false)
  }

  tab.click("Box 7: The Summit Line")
  expect saved_line(tab, "summit") == "SSULL" and line(tab) == "SSULL"
}

test "every box saves its track and its star, and hears of another tab's" {
  set_time_limit(120s)
  (tab, other) = (open_tab("/"), open_tab("/"))
  for it in [tab, other] { it.set_frame_rate(1) }
  for i, level in levels.all {
    tab.click("Box {i + 1}: {level.name}")
    other.visit("/?box={level.id}&track={spell(level.lid)}&unaided=1")
    wait(50ms)
    expect line(tab) == spell(level.lid)
    expect tab.is_visible("Box {i + 1}: {level.name}, finished unaided")
  }
}

test "the game goes on when nothing can be saved" {
  tab = open_tab("/")
  tab.set_storage_full(true)
  lay(tab, "SD")
  expect line(tab) == "SULLSLLSD"
  for box in ["Box 3: Round the Lake", "Box 1: First Climb"] { tab.click(box) }
  expect line(tab) == "SULLSLLSD"
}

test "once there's room, any change saves a star that couldn't be, and play in its box saves the rest" {
  tab = open_tab("/")
  tab.set_storage_full(true)
  lay(tab, "SDLLSLL")
  expect tab.is_visible("Your changes couldn't be saved on this device.")
  tab.set_storage_full(false)
  tab.click("Box 3: Round the Lake")
  other = open_tab("/")
  other.click("Box 1: First Climb, finished unaided")
  for target in ["Box 1: First Climb, finished unaided", "Take back"] { tab.click(target) }
  wait(1s)
  expect line(other) == "SULLSLLSDLLSL"
}

test "a track that couldn't be saved doesn't undo a newer one while another box is played" {
  tab = open_tab("/")
  tab.set_storage_full(true)
  lay(tab, "S")
  tab.click("Box 3: Round the Lake")
  tab.set_storage_full(false)
  save_unheard(tab, "first-climb", "SUL")
  lay(tab, "U")
  expect saved_line(tab, "first-climb") == "SUL"
}

test "a part of a box's save that makes no sense costs nothing else" {
  tab = open_tab("/?box=first-climb&track=SULLSLLSDLLSLL&unaided=1")
  tab.visit("/?box=spiral&track=SULL")
  tab.store(:local, "mountain-railway/spiral/line", each("[", `{"letters":7}`))
  tab.reload()
  expect line(tab) == "S" and star_note(tab) == must_start_over
  tab.click("Box 1: First Climb, finished unaided")
  expect line(tab) == "SULLSLLSDLLSLL"
}
