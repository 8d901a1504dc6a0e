import test_tabs { BrowserTab, css, open_tab, wait }
import ../page_helpers { lay, line, open_helped, spares, start_over }

with test_tabs

test "a repair is described, drawn, made and undone" {
  tab = open_tab("/")
  lay(tab, "SDLLSLR")
  tab.click("Find a repair")
  expect tab.texts(css(".suggestion li")) == ["Flip piece 14 to make a left curve"]
  expect tab.is_visible("That finishes the railway.") and tab.count(css(".ghosts-mended path")) == 1
  tab.click("Mend it")
  expect line(tab) == "SULLSLLSDLLSLL" and spares(tab) == "×0 ×0 ×0 ×0"
  tab.click("Undo")
  expect line(tab) == "SULLSLLSDLLSLR"
}

test "the repair that's made is the one that's showing" {
  tab = open_tab("/")
  lay(tab, "SLLS")
  curve = "Add a left curve at the end"
  tab.click("Find a repair")
  expect tab.texts(css(".suggestion :is(h4, li)"))
    == ["Repair 1 of 2", "Add a ramp down before piece 8", curve, curve]
  tab.click("Another")
  expect tab.texts(css(".suggestion :is(h4, li)"))
    == ["Repair 2 of 2", "Add a ramp down before piece 9", curve, curve]
  tab.click("Mend it")
  expect line(tab) == "SULLSLLSDLLSLL"
}

test "a repair is withdrawn when the track changes" {
  tab = open_tab("/")
  for _ in 0..7 { tab.click("Take back") }
  lay(tab, "ULLSLLDLLSL")
  tab.click("Find a repair")
  expect tab.texts(css(".suggestion p")) == ["That finishes the railway."]
  tab.click("Take back")
  expect tab.count(css(".suggestion")) == 0 and tab.count(css(".ghosts-mended")) == 0
}

type Upset = lay | take_back | start_over | undo | redo | other_box | other_tab

// Opens a track that's two curves short of finished, with a step to undo and one to redo.
fn open_nearly_done() -> BrowserTab {
  tab = open_helped("first-climb", "SULLSLLSDLL")
  lay(tab, "SL")
  tab.click("Undo")
  tab
}

fn change_track(tab: BrowserTab, upset: Upset) {
  before = line(tab)
  match upset {
    :lay => lay(tab, "L")
    :take_back => tab.click("Take back")
    :start_over => start_over(tab)
    :undo => tab.click("Undo")
    :redo => tab.click("Redo")
    :other_box => tab.click("Box 2: The Last Gap")
    :other_tab => {
      lay(open_tab("/"), "L")
      wait(1s)
    }
  }

  expect line(tab) != before
}

test "however the track changes, its repair is withdrawn" {
  set_time_limit(120s)
  tab = open_nearly_done()
  tab.click("Find a repair")
  expect tab.count(css(".suggestion, .ghosts-mended")) == 2
  change_track(tab, Upset.all[each(0..Upset.all.size)])
  expect tab.count(css(".suggestion, .ghosts-mended, .no-repair")) == 0
}

test "however the track changes, its hint is withdrawn" {
  set_time_limit(120s)
  tab = open_nearly_done()
  for target in ["Get a hint", "Show the next piece"] { tab.click(target) }
  expect tab.count(css(".advice, .ghosts-hinted")) == 2
  change_track(tab, Upset.all[each(0..Upset.all.size)])
  expect tab.count(css(".advice, .ghosts-hinted")) == 0
}

test "however the track changes, its picked piece and its refusal are forgotten" {
  set_time_limit(120s)
  tab = open_nearly_done()
  tab.press_in("Piece 12, straight", "enter")
  tab.press("h")
  leftovers = css(".handle.selected, .refusal p, .ghosts-refused")
  expect tab.count(leftovers) == 3
  change_track(tab, Upset.all[each(0..Upset.all.size)])
  expect tab.count(leftovers) == 0
}

test "the repairs go round, and a new search starts from the first" {
  tab = open_tab("/")
  lay(tab, "SLLS")
  for target in ["Find a repair", "Another", "Another"] { tab.click(target) }
  expect tab.is_visible("Repair 1 of 2")
  for target in ["Another", "Hide"] { tab.click(target) }
  expect tab.count(css(".suggestion, .no-repair")) == 0 and line(tab) == "SULLSLLSLLS"
  tab.click("Find a repair")
  expect tab.is_visible("Repair 1 of 2")
}

test "a peek at one lid doesn't give away the next" {
  tab = open_tab("/")
  for target in ["Peek at the lid", "Box 1: First Climb"] { tab.click(target) }
  expect tab.count(css(".ghosts-lid")) == 1
  tab.click("Box 3: Round the Lake")
  expect tab.count(css(".ghosts-lid")) == 0
}

test "a gap that's too wide has no repair, but the lid shows the way" {
  tab = open_tab("/")
  tab.click("Find a repair")
  expect tab.has_text(css(".no-repair"), "No swap of up to three pieces closes this gap.")
  tab.click("Peek at the lid")
  expect tab.count(css(".ghosts-lid path")) == 7
  expect tab.texts(css(".ghosts-lid text")) == ["down"]
  tab.click("Peek at the lid")
  expect tab.count(css(".ghosts-lid path")) == 0
}

test "a circuit that can't be bettered isn't said to have a gap" {
  tab = open_helped("over-and-under", "LLLLULLLLD")
  tab.click("Find a repair")
  expect tab.texts(css(".no-repair"))
    == ["No swap of up to three pieces gets this circuit nearer to finished."]
}

test "a repair that moves a piece says so in one instruction" {
  tab = open_tab("/")
  for target in ["Box 2: The Last Gap", "Find a repair"] { tab.click(target) }
  expect tab.texts(css(".suggestion :is(li, small, p)"))
    == ["Move piece 17, a left curve, to before piece 7", "That finishes the railway."]
  tab.click("Mend it")
  expect line(tab) == "SLLLUULSDDLLLLLRRRLL"
}

test "a repair can move a piece to the end" {
  tab = open_helped("round-the-lake", "SULLLLRRLLULDLDSLL")
  tab.click("Find a repair")
  expect tab.texts(css(".suggestion li")) == ["Move piece 13, a ramp down, to the end"]
}

test "a repair with several instructions says that they're made together" {
  tab = open_helped("first-climb", "SULLSLLSDLLLS")
  tab.click("Find a repair")
  expect tab.texts(css(".suggestion :is(li, small, p)")) == [
    "Add a straight before piece 12",
    "Swap piece 13 for a left curve",
    "These are made together. The numbers are those on the table now.",
    "That finishes the railway.",
  ]
}

test "where a new piece and a moved one go to one place, the repair says which comes first" {
  tab = open_helped("first-climb", "SULLLSLLSLSLL")
  for target in ["Find a repair", "Another"] { tab.click(target) }
  expect tab.texts(css(".suggestion li")) == [
    "Move piece 3, a left curve, to before piece 10",
    "Add a ramp down before piece 10, just before the moved piece",
  ]
  tab.click("Mend it")
  expect line(tab) == "SULLSLLSDLLSLL"
}
