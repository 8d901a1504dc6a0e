import test_tabs { BrowserTab, css, open_tab, wait }
import ./levels
import ./page_helpers {
  can_earn, change_unheard, copy_link, lay, line, must_start_over, open_older_save,
  save_as_older_page, star_note, start_over,
}

with test_tabs

const ticked = "Box 1: First Climb, finished"
const starred = "Box 1: First Climb, finished unaided"
const older_save = `{"tracks":{"first-climb":"SULLSLLSDLLSLL"},"finished":["first-climb"]}`

test "finishing unaided earns a star for good, even after a search that found nothing" {
  tab = open_tab("/")
  tab.click("Find a repair")
  expect star_note(tab) == can_earn
  lay(tab, "SDLLSLL")
  expect tab.is_visible(starred) and tab.count(css(".shelf .star")) == 1 and star_note(tab) == ""
  for target in ["Take back", "Get a hint"] { tab.click(target) }
  start_over(tab)
  tab.reload()
  expect tab.is_visible(starred) and star_note(tab) == ""
}

test "after a peek, only a railway that's built since starting over earns a star" {
  set_time_limit(120s)
  tab = open_tab("/")
  for _ in 0..2 { tab.click("Peek at the lid") }
  tab.reload()
  expect star_note(tab) == must_start_over and tab.is_enabled("Start over")
  lay(tab, "SDLLSLL")
  expect tab.is_visible(ticked) and tab.count(css(".shelf .star")) == 0
  start_over(tab)
  expect star_note(tab) == can_earn
  tab.click("Undo")
  expect tab.is_visible("All aboard!")
    and tab.is_visible(ticked)
    and star_note(tab) == must_start_over
  start_over(tab)
  lay(tab, "SDLLSLL")
  expect tab.is_visible(starred)
}

test "an older save keeps its track and its tick, and only a box with no track can earn a star" {
  tab = open_older_save(older_save)
  expect line(tab) == "SULLSLLSDLLSLL" and tab.is_visible(ticked)
  for target in ["Take back", "Left"] { tab.click(target) }
  expect tab.is_visible(ticked) and star_note(tab) == must_start_over
  tab.click("Box 3: Round the Lake")
  expect star_note(tab) == can_earn
  lay(tab, "U")
  tab.reload()
  expect star_note(tab) == can_earn
}

test "a hint in one tab costs the star in another" {
  (tab, other) = (open_tab("/"), open_tab("/"))
  other.click("Get a hint")
  wait(1s)
  expect star_note(tab) == must_start_over
  lay(tab, "SDLLSLL")
  expect tab.is_visible(ticked)
}

test "news from another tab that comes late can't win a star for a railway that had help" {
  tab = open_tab("/")
  lay(tab, "SDLLSL")
  if each(true, false) {
    change_unheard(tab, progress => progress.record_help("first-climb"))
  } else {
    tab.click("Get a hint")
    change_unheard(tab, progress => progress.start_over(levels.all[0]))
  }

  lay(tab, "L")
  expect tab.is_visible(ticked) and star_note(tab) == must_start_over
}

test "a star outlasts a save by the older page" {
  tab = open_tab("/")
  lay(tab, "SDLLSLL")
  save_as_older_page(tab, older_save)
  tab.reload()
  expect tab.is_visible(starred)
}

test "a link can't win a star for a railway that had help, here or in another browser" {
  set_time_limit(120s)
  tab = open_tab("/")
  tab.click("Peek at the lid")
  rest = each("", "L")
  lay(tab, "SDLLSLL"[..7 - rest.size])
  link = copy_link(tab)
  start_over(tab)
  tab.visit(link)
  for it in [tab, open_tab(link, browser: "desk")] {
    lay(it, rest)
    expect it.is_visible(ticked) and star_note(it) == must_start_over
  }
}

test "a box that's begun unaided can earn its star in another browser" {
  tab = open_tab("/")
  rest = each("", "L")
  lay(tab, "SDLLSLL"[..7 - rest.size])
  desk = open_tab(copy_link(tab), browser: "desk")
  lay(desk, rest)
  expect desk.is_visible(starred)
}

test "an unaided link doesn't clear a box's help" {
  tab = open_tab("/")
  tab.click("Get a hint")
  tab.visit("/?box=first-climb&track=SULLSLLSDLLSLL&unaided=1")
  expect tab.is_visible(ticked) and star_note(tab) == must_start_over
}

test "a link that lays nothing doesn't cost the star" {
  tab = open_tab("/")
  lay(tab, "SD")
  tab.visit("/?box=first-climb&track=SULLSLLSD")
  tab.visit("/?box=first-climb&track=SULLSLLSDLLSLL")
  tab.click("Keep my track")
  expect star_note(tab) == can_earn
}

test "How to play explains hints and stars" {
  tab = open_tab("/")
  tab.click("How to play")
  for words in ["“Get a hint” counts the ways", "Earn a star"] {
    expect tab.has_text(css("dialog"), words)
  }
}
