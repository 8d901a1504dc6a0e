// What older pages saved, and what a tab that still has one open goes on saving.
import test_tabs { css, open_blank_tab, open_tab, wait }
import ./page_helpers {
  can_earn, lay, line, must_start_over, open_helped, open_older_save, save_as_older_page, star_note,
  starred, start_over, ticked,
}

with test_tabs

const from_before_stars = `{"tracks":{"first-climb":"SULLSLLSDLLSLL"},"finished":["first-climb"]}`

test "a save from the page that kept all boxes together opens whole, and a box can start over" {
  tab = open_blank_tab()
  save_as_older_page(
    tab,
    `{"open_box":"spiral","tracks":{"first-climb":"SULLSLLSDLLSLL","round-the-lake":"SULLLL",`
      + `"spiral":"SULL"},"finished":["first-climb"],`
      + `"helped":{"first-climb":false,"round-the-lake":false,"spiral":true}}`,
  )
  tab.store(:local, "mountain-railway-stars", `{"boxes":["first-climb"]}`)
  tab.visit("/")
  for (letters, note) in [("SULL", must_start_over), ("S", can_earn)] {
    expect tab.texts(css(".brief h2")) == ["The Spiral"]
    expect line(tab) == letters and star_note(tab) == note
    tab.click("Box 1: First Climb, finished unaided")
    expect line(tab) == "SULLSLLSDLLSLL"
    tab.click("Box 3: Round the Lake")
    expect line(tab) == "SULLLL" and star_note(tab) == can_earn
    tab.click("Box 6: The Spiral")
    if letters == "SULL" { start_over(tab) }
    tab.reload()
  }
}

test "an older save keeps its track and its tick, and only a box with no track can earn a star" {
  tab = open_older_save(from_before_stars)
  expect line(tab) == "SULLSLLSDLLSLL" and tab.is_visible(ticked)
  for target in ["Take back", "Left"] { tab.click(target) }
  expect tab.is_visible(ticked) and star_note(tab) == must_start_over
  tab.click("Box 3: Round the Lake")
  expect star_note(tab) == can_earn
  lay(tab, "U")
  tab.reload()
  expect star_note(tab) == can_earn
}

test "an older save's help with no track is cleared by Start over, and that save is never written" {
  text = `{"open_box":"last-gap","helped":{"last-gap":true}}`
  tab = open_older_save(text)
  expect line(tab) == "SLLLUUSDDLLLLLRRLRLL" and star_note(tab) == must_start_over
  start_over(tab)
  tab.reload()
  expect star_note(tab) == can_earn
  tab.drag("Piece 17, left curve", "Piece 7, straight")
  tab.reload()
  expect line(tab) == "SLLLUULSDDLLLLLRRRLL"
  expect tab.is_visible("Box 2: The Last Gap, finished unaided")
  expect tab.stored(:local, "mountain-railway") == text
}

test "a save that makes no sense opens the first box, which can be played and saved" {
  tab = open_older_save(each("", "[", `{"tracks":7}`, `{"open_box":"attic"}`))
  lay(tab, "S")
  tab.reload()
  expect line(tab) == "SULLSLLS"
}

test "play in a tab that still has an older page open counts, in just the box that it's in" {
  tab = open_helped("first-climb", "SULL")
  start_over(tab)
  lay(tab, "S")
  save_as_older_page(tab, `{"tracks":{"first-climb":"SULL","spiral":"SU"}}`)
  wait(1s)
  expect line(tab) == "SULLSLLS" and star_note(tab) == can_earn
  save_as_older_page(tab, `{"tracks":{"first-climb":"SULLS","spiral":"SU"}}`)
  wait(1s)
  expect line(tab) == "SULLS" and star_note(tab) == must_start_over
  lay(tab, "L")
  tab.reload()
  expect line(tab) == "SULLSL" and star_note(tab) == must_start_over
}

test "a star outlasts a save by the older page" {
  tab = open_tab("/")
  lay(tab, "SDLLSLL")
  save_as_older_page(tab, from_before_stars)
  tab.reload()
  expect tab.is_visible(starred)
}
