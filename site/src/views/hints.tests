// Hints, as a player meets them on the page.
import test_tabs { BrowserTab, css, open_tab, wait }
import ../levels
import ../page_helpers { line, open_helped, spares }

with test_tabs

const hopeless = "Adding pieces can't finish this line."
const though = "A repair would finish it, though."

fn said(tab: BrowserTab) -> Text { tab.texts(css(".advice p")).join(" ") }

// The numbers of the pieces that are crossed out, on which the table and the strip have to agree.
fn crossed_out(tab: BrowserTab) -> List<Text> {
  in_strip = tab.texts(css(".laid-piece.astray"))
  expect tab.texts(css(".handle.astray text")).sorted() == in_strip.sorted()
  expect tab.count(css(".handle .cross")) == in_strip.size
  expect tab.texts(css(".laid-piece[aria-description]")) == in_strip
  in_strip
}

fn follow(tab: BrowserTab, hints: Int) {
  for _ in 0..hints {
    for target in ["Get a hint", "Show the next piece", "Lay it"] { tab.click(target) }
  }
}

test "a hint counts the ways, then shows a piece, and then lays it at the loose end" {
  set_time_limit(120s)
  tab = open_tab("/")
  tab.click("Get a hint")
  expect said(tab) == "This line can still be finished, in 3 ways."
  expect tab.count(css(".ghosts")) == 0 and not tab.is_visible("Lay it") and crossed_out(tab) == []
  tab.click("Show the next piece")
  expect tab.is_visible("Lay a straight next.") and tab.count(css(".ghosts path")) == 1
  tab.hover("Straight")
  expect tab.attribute(css(".ghosts-hinted path"), "d")
    == tab.attribute(css(".ghosts-planned path"), "d")
  for target in ["Piece 1, straight", "Lay it"] { tab.click(target) }
  expect line(tab) == "SULLSLLS" and said(tab) == ""
  follow(tab, 1)
  tab.click("Get a hint")
  expect said(tab) == "This line can still be finished, in 1 way."
  for target in ["Show the next piece", "Hide"] { tab.click(target) }
  expect said(tab) == "" and tab.count(css(".ghosts")) == 0
  follow(tab, 5)
  expect line(tab) == "SULLSLLSSLLDLL" and tab.is_visible("Box 1: First Climb, finished")
}

test "with no track, every railway of the box is a way" {
  set_time_limit(120s)
  (counts, box) = (["22", "192", "26", "89", "120", "835", "10,002"], each(0..levels.all.size))
  tab = open_helped(levels.all[box].id, "")
  tab.click("Get a hint")
  expect said(tab) == "This line can still be finished, in {counts[box]} ways."
}

test "going back returns just the pieces that are crossed out, as one step" {
  tab = open_tab("/")
  for target in ["Box 2: The Last Gap", "Get a hint"] { tab.click(target) }
  expect said(tab) == "{hopeless} It goes wrong at piece 8. {though}"
  expect crossed_out(tab) == List.filled_by(13, i => "{i + 8}")
  tab.click("Go back")
  expect line(tab) == "SLLLUUS" and spares(tab) == "×11 ×0 ×0 ×2" and said(tab) == ""
  for target in ["Get a hint", "Show the next piece"] { tab.click(target) }
  expect said(tab) == "This line can still be finished, in 5 ways. Lay a left curve next."
  tab.click("Undo")
  expect line(tab) == "SLLLUUSDDLLLLLRRLRLL" and tab.is_disabled("Undo")
  expect said(tab) == "" and crossed_out(tab) == []
}

test "a line that no repair would finish is only sent back" {
  (box, letters, wrong) =
    each(("spiral", "SULLS", 5), ("short-measure", "LLLLLLLL", 3), ("first-climb", "R", 1))
  tab = open_helped(box, letters)
  tab.click("Get a hint")
  expect said(tab) == "{hopeless} It goes wrong at piece {wrong}."
  tab.click("Go back")
  expect line(tab) == letters[..wrong - 1]
}

test "a hint outlasts a refusal, takes turns with repairs, and goes with another tab's change" {
  tab = open_helped("first-climb", "SULLSLLSDLLLS")
  hint = "{hopeless} It goes wrong at piece 12. {though}"
  for key in ["g", "h"] { tab.press(key) }
  expect tab.is_visible("There's no short straight left in the box.") and said(tab) == hint
  uses_keys = each(true, false)
  if uses_keys { tab.press("f") } else { tab.click("Find a repair") }
  expect tab.is_visible("Mend it") and said(tab) == "" and crossed_out(tab) == []
  if uses_keys { tab.press("g") } else { tab.click("Get a hint") }
  expect said(tab) == hint and crossed_out(tab) == ["12", "13"]
  expect tab.count(css(".suggestion, .ghosts-mended")) == 0
  open_tab("/").click("Take back")
  wait(1s)
  expect said(tab) == "" and crossed_out(tab) == []
}

test "swapping a piece for its twin leaves the hint, and a search that finds nothing hides it" {
  tab = open_tab("/")
  for target in ["Get a hint", "Piece 1, straight", "Straight"] { tab.click(target) }
  expect said(tab) == "This line can still be finished, in 3 ways."
  tab.press("f")
  expect said(tab) == "" and tab.count(css(".no-repair")) == 1
  tab.press("g")
  expect tab.count(css(".no-repair")) == 0
}

test "a hint can be followed from the keyboard, and a finished railway gets none" {
  tab = open_helped("first-climb", "SULLSLLSDLLSL")
  for key in ["g", "enter", "enter", "g"] { tab.press(key) }
  expect tab.is_visible("All aboard!") and said(tab) == "" and crossed_out(tab) == []
}
