import test_tabs { BrowserTab, css, open_blank_tab, open_tab, wait }
import ./page_helpers {
  can_earn, lay, line, must_start_over, open_helped, save_as_older_page, save_unheard, saved_line,
  star_note, start_over,
}
import ./pieces { spell }

with test_tabs

test "a save from the page that kept all boxes together opens whole, and a box can start over" {
  tab = open_blank_tab()
  save_as_older_page(
    tab,
    `{"open_box":"spiral","tracks":{"first-climb":"SULLSLLSDLLSLL","round-the-lake":"SULLLL",`
      + `"spiral":"SULL"},"finished":["first-climb"],`
      + `"helped":{"first-climb":false,"round-the-lake":false,"spiral":true}}`,
  )
  tab.store(:local, "mountain-railway-stars", `{"boxes":["first-climb"]}`)
  tab.visit("/")
  for (letters, note) in [("SULL", must_start_over), ("S", can_earn)] {
    expect tab.texts(css(".brief h2")) == ["The Spiral"]
    expect line(tab) == letters and star_note(tab) == note
    tab.click("Box 1: First Climb, finished unaided")
    expect line(tab) == "SULLSLLSDLLSLL"
    tab.click("Box 3: Round the Lake")
    expect line(tab) == "SULLLL" and star_note(tab) == can_earn
    tab.click("Box 6: The Spiral")
    if letters == "SULL" { start_over(tab) }
    tab.reload()
  }
}

test "every box saves its track and its star, and hears of another tab's" {
  set_time_limit(120s)
  (tab, other) = (open_tab("/"), open_tab("/"))
  for it in [tab, other] { it.set_frame_rate(1) }
  for i, level in levels.all {
    tab.click("Box {i + 1}: {level.name}")
    other.visit("/?box={level.id}&track={spell(level.lid)}&unaided=1")
    wait(50ms)
    expect line(tab) == spell(level.lid)
    expect tab.is_visible("Box {i + 1}: {level.name}, finished unaided")
  }
}

test "play in a tab that still has an older page open counts, in just the box that it's in" {
  tab = open_helped("first-climb", "SULL")
  start_over(tab)
  lay(tab, "S")
  save_as_older_page(tab, `{"tracks":{"first-climb":"SULL","spiral":"SU"}}`)
  wait(1s)
  expect line(tab) == "SULLSLLS" and star_note(tab) == can_earn
  save_as_older_page(tab, `{"tracks":{"first-climb":"SULLS","spiral":"SU"}}`)
  wait(1s)
  expect line(tab) == "SULLS" and star_note(tab) == must_start_over
  lay(tab, "L")
  tab.reload()
  expect line(tab) == "SULLSL" and star_note(tab) == must_start_over
}

test "once there's room, any change saves a star that couldn't be, and play in its box saves the rest" {
  tab = open_tab("/")
  tab.set_storage_full(true)
  lay(tab, "SDLLSLL")
  expect tab.is_visible("Your changes couldn't be saved on this device.")
  tab.set_storage_full(false)
  tab.click("Box 3: Round the Lake")
  other = open_tab("/")
  other.click("Box 1: First Climb, finished unaided")
  for target in ["Box 1: First Climb, finished unaided", "Take back"] { tab.click(target) }
  wait(1s)
  expect line(other) == "SULLSLLSDLLSL"
}

test "a track that couldn't be saved doesn't undo a newer one while another box is played" {
  tab = open_tab("/")
  tab.set_storage_full(true)
  lay(tab, "S")
  tab.click("Box 3: Round the Lake")
  tab.set_storage_full(false)
  save_unheard(tab, "first-climb", "SUL")
  lay(tab, "U")
  expect saved_line(tab, "first-climb") == "SUL"
}

test "a part of a box's save that makes no sense costs nothing else" {
  tab = open_tab("/?box=first-climb&track=SULLSLLSDLLSLL&unaided=1")
  tab.visit("/?box=spiral&track=SULL")
  tab.store(:local, "mountain-railway/spiral/line", each("[", `{"letters":7}`))
  tab.reload()
  expect line(tab) == "S" and star_note(tab) == must_start_over
  tab.click("Box 1: First Climb, finished unaided")
  expect line(tab) == "SULLSLLSDLLSLL"
}
