// When a box counts as helped, when that's cleared, and when a railway earns a star.
import test_tabs { BrowserTab, css, open_tab, wait }
import ./levels
import ./page_helpers {
  can_earn, change_unheard, copy_link, lay, line, must_start_over, saved_line, saved_progress,
  star_note, starred, start_over, ticked,
}

with test_tabs

const any_help = ".advice, .astray, .suggestion, .ghosts-lid, .ghosts-mended"

fn is_helped(tab: BrowserTab, box: Str = "first-climb") -> Bool {
  saved_progress(tab).of(box).is_helped
}

test "each kind of help counts for its own box, which can then start over from its opening" {
  tab = open_tab("/")
  tab.click("Box 2: The Last Gap")
  expect tab.is_disabled("Start over")
  tab.click(each("Get a hint", "Find a repair", "Peek at the lid"))
  tab.reload()
  expect is_helped(tab, box: "last-gap") and tab.is_enabled("Start over")
  tab.click("Box 1: First Climb")
  expect not is_helped(tab) and tab.is_disabled("Start over")
}

test "starting over on the opening is one step to undo, and Redo doesn't clear the help" {
  tab = open_tab("/")
  for key in ["p", "g"] { tab.press(key) }
  for target in ["Start over", "Keep my track"] { tab.click(target) }
  expect is_helped(tab) and tab.count(css(any_help)) == 2
  start_over(tab)
  expect not is_helped(tab) and tab.count(css(any_help)) == 0 and tab.is_disabled("Start over")
  tab.click("Undo")
  expect is_helped(tab) and tab.is_disabled("Undo")
  tab.click("Redo")
  expect is_helped(tab) and tab.is_enabled("Start over")
}

test "undoing Start over doesn't make a box helped if it wasn't" {
  tab = open_tab("/")
  lay(tab, "SD")
  start_over(tab)
  tab.click("Undo")
  expect line(tab) == "SULLSLLSD" and not is_helped(tab)
}

test "over a finished railway no help shows, and the lid counts once it comes into view" {
  tab = open_tab("/")
  lay(tab, "SDLLSLL")
  for key in ["g", "f", "p"] { tab.press(key) }
  expect tab.count(css(any_help)) == 0 and not is_helped(tab)
  tab.press("backspace")
  expect tab.count(css(any_help)) == 1 and is_helped(tab)
}

test "another tab's Start over hides this one's help and clears its Redo, even on the opening" {
  (tab, other) = (open_tab("/"), open_tab("/"))
  for key in ["p", "s", "ctrl+z", "g"] { tab.press(key) }
  wait(1s)
  start_over(other)
  wait(1s)
  expect tab.count(css(any_help)) == 0 and tab.is_disabled("Redo") and tab.is_disabled("Start over")
}

test "a Start over that this tab hasn't heard of doesn't excuse what it does next" {
  tab = open_tab("/")
  for key in ["p", "p"] { tab.press(key) }
  change_unheard(tab, (edit progress) => progress.start_over(levels.all[0]))
  key = each("s", "g")
  tab.press(key)
  wait(1s)
  expect is_helped(tab) and tab.is_visible("Show the next piece") == (key == "g")
  expect saved_line(tab, "first-climb") == line(tab)
}

test "help that this tab hasn't heard of comes back when its Start over is undone" {
  tab = open_tab("/")
  lay(tab, "S")
  change_unheard(tab, (edit progress) => progress.record_help("first-climb"))
  if each(true, false) { lay(tab, "D") }
  start_over(tab)
  expect not is_helped(tab)
  tab.click("Undo")
  expect is_helped(tab)
}

test "help counts when nothing can be saved" {
  tab = open_tab("/")
  tab.set_storage_full(true)
  for target in ["Get a hint", "Box 2: The Last Gap", "Box 1: First Climb"] { tab.click(target) }
  expect tab.is_enabled("Start over")
}

test "finishing unaided earns a star for good, even after a search that found nothing" {
  tab = open_tab("/")
  tab.click("Find a repair")
  expect star_note(tab) == can_earn
  lay(tab, "SDLLSLL")
  expect tab.is_visible(starred) and tab.count(css(".shelf .star")) == 1 and star_note(tab) == ""
  for target in ["Take back", "Get a hint"] { tab.click(target) }
  start_over(tab)
  tab.reload()
  expect tab.is_visible(starred) and star_note(tab) == ""
}

test "after a peek, only a railway that's built since starting over earns a star" {
  set_time_limit(120s)
  tab = open_tab("/")
  for _ in 0..2 { tab.click("Peek at the lid") }
  tab.reload()
  expect star_note(tab) == must_start_over and tab.is_enabled("Start over")
  lay(tab, "SDLLSLL")
  expect tab.is_visible(ticked) and tab.count(css(".shelf .star")) == 0
  start_over(tab)
  expect star_note(tab) == can_earn
  tab.click("Undo")
  expect tab.is_visible("All aboard!")
    and tab.is_visible(ticked)
    and star_note(tab) == must_start_over
  start_over(tab)
  lay(tab, "SDLLSLL")
  expect tab.is_visible(starred)
}

test "a hint in one tab costs the star in another" {
  (tab, other) = (open_tab("/"), open_tab("/"))
  other.click("Get a hint")
  wait(1s)
  expect star_note(tab) == must_start_over
  lay(tab, "SDLLSLL")
  expect tab.is_visible(ticked)
}

test "news from another tab that comes late can't win a star for a railway that had help" {
  tab = open_tab("/")
  lay(tab, "SDLLSL")
  if each(true, false) {
    change_unheard(tab, progress => progress.record_help("first-climb"))
  } else {
    tab.click("Get a hint")
    change_unheard(tab, progress => progress.start_over(levels.all[0]))
  }

  lay(tab, "L")
  expect tab.is_visible(ticked) and star_note(tab) == must_start_over
}

test "a link can't win a star for a railway that had help, here or in another browser" {
  set_time_limit(120s)
  tab = open_tab("/")
  tab.click("Peek at the lid")
  rest = each("", "L")
  lay(tab, "SDLLSLL"[..7 - rest.size])
  link = copy_link(tab)
  start_over(tab)
  tab.visit(link)
  for it in [tab, open_tab(link, browser: "desk")] {
    lay(it, rest)
    expect it.is_visible(ticked) and star_note(it) == must_start_over
  }
}

test "a box that's begun unaided can earn its star in another browser" {
  tab = open_tab("/")
  rest = each("", "L")
  lay(tab, "SDLLSLL"[..7 - rest.size])
  desk = open_tab(copy_link(tab), browser: "desk")
  lay(desk, rest)
  expect desk.is_visible(starred)
}

test "an unaided link doesn't clear a box's help" {
  tab = open_tab("/")
  tab.click("Get a hint")
  tab.visit("/?box=first-climb&track=SULLSLLSDLLSLL&unaided=1")
  expect tab.is_visible(ticked) and star_note(tab) == must_start_over
}

test "a link that lays nothing doesn't cost the star" {
  tab = open_tab("/")
  lay(tab, "SD")
  tab.visit("/?box=first-climb&track=SULLSLLSD")
  tab.visit("/?box=first-climb&track=SULLSLLSDLLSLL")
  tab.click("Keep my track")
  expect star_note(tab) == can_earn
}

test "How to play explains hints and stars" {
  tab = open_tab("/")
  tab.click("How to play")
  for words in ["“Get a hint” counts the ways", "Earn a star"] {
    expect tab.has_text(css("dialog"), words)
  }
}
