// When a box counts as helped, and when that's cleared.
import test_tabs { BrowserTab, css, open_tab, wait }
import ../levels
import ../page_helpers { change_unheard, lay, line, saved_line, saved_progress, start_over }

with test_tabs

const any_help = ".advice, .astray, .suggestion, .ghosts-lid, .ghosts-mended"

fn is_helped(tab: BrowserTab, box: Str = "first-climb") -> Bool {
  saved_progress(tab).is_helped(box)
}

test "each kind of help counts for its own box, which can then start over from its opening" {
  tab = open_tab("/")
  tab.click("Box 2: The Last Gap")
  expect tab.is_disabled("Start over")
  tab.click(each("Get a hint", "Find a repair", "Peek at the lid"))
  tab.reload()
  expect is_helped(tab, box: "last-gap") and tab.is_enabled("Start over")
  tab.click("Box 1: First Climb")
  expect not is_helped(tab) and tab.is_disabled("Start over")
}

test "starting over on the opening is one step to undo, and Redo doesn't clear the help" {
  tab = open_tab("/")
  for key in ["p", "g"] { tab.press(key) }
  for target in ["Start over", "Keep my track"] { tab.click(target) }
  expect is_helped(tab) and tab.count(css(any_help)) == 2
  start_over(tab)
  expect not is_helped(tab) and tab.count(css(any_help)) == 0 and tab.is_disabled("Start over")
  tab.click("Undo")
  expect is_helped(tab) and tab.is_disabled("Undo")
  tab.click("Redo")
  expect is_helped(tab) and tab.is_enabled("Start over")
}

test "undoing Start over doesn't make a box helped if it wasn't" {
  tab = open_tab("/")
  lay(tab, "SD")
  start_over(tab)
  tab.click("Undo")
  expect line(tab) == "SULLSLLSD" and not is_helped(tab)
}

test "over a finished railway no help shows, and the lid counts once it comes into view" {
  tab = open_tab("/")
  lay(tab, "SDLLSLL")
  for key in ["g", "f", "p"] { tab.press(key) }
  expect tab.count(css(any_help)) == 0 and not is_helped(tab)
  tab.press("backspace")
  expect tab.count(css(any_help)) == 1 and is_helped(tab)
}

test "another tab's Start over hides this one's help and clears its Redo, even on the opening" {
  (tab, other) = (open_tab("/"), open_tab("/"))
  for key in ["p", "s", "ctrl+z", "g"] { tab.press(key) }
  wait(1s)
  start_over(other)
  wait(1s)
  expect tab.count(css(any_help)) == 0 and tab.is_disabled("Redo") and tab.is_disabled("Start over")
}

test "a Start over that this tab hasn't heard of doesn't excuse what it does next" {
  tab = open_tab("/")
  for key in ["p", "p"] { tab.press(key) }
  change_unheard(tab, (edit progress) => progress.start_over(levels.all[0]))
  key = each("s", "g")
  tab.press(key)
  wait(1s)
  expect is_helped(tab) and tab.is_visible("Show the next piece") == (key == "g")
  expect saved_line(tab, "first-climb") == line(tab)
}

test "help that this tab hasn't heard of comes back when its Start over is undone" {
  tab = open_tab("/")
  lay(tab, "S")
  change_unheard(tab, (edit progress) => progress.record_help("first-climb"))
  if each(true, false) { lay(tab, "D") }
  start_over(tab)
  expect not is_helped(tab)
  tab.click("Undo")
  expect is_helped(tab)
}

test "help counts when nothing can be saved" {
  tab = open_tab("/")
  tab.set_storage_full(true)
  for target in ["Get a hint", "Box 2: The Last Gap", "Box 1: First Climb"] { tab.click(target) }
  expect tab.is_enabled("Start over")
}
