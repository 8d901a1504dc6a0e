// What the page does when it's opened at a link.
import test_tabs { BrowserTab, css, becomes_true, open_tab, wait }
import ./levels
import ./page_helpers {
  copy_link, lay, line, longest_railway, must_start_over, open_helped, save_unheard, saved_line,
  saved_progress, star_note,
}

with test_tabs

const question = "Replace your track with the link's?"
const complaint = "That link doesn't hold a track that can be laid."
const to_the_lake = "/?box=round-the-lake&track=SULLLL"

// The open box's name, and its track.
fn table(tab: BrowserTab) -> Text { "{tab.texts(css(".brief h2")).join("")}: {line(tab)}" }
fn gap(tab: BrowserTab) -> Text { tab.texts(css(".gauges dd"))[0] }
fn is_settled(tab: BrowserTab) -> Bool { tab.count(css("dialog")) == 0 and tab.address() == "/" }

test "a copied link gives the same track in a browser with nothing saved" {
  tab = open_tab("/")
  lay(tab, "SD")
  desk = open_tab(copy_link(tab), browser: "desk")
  expect table(desk) == "First Climb: SULLSLLSD" and gap(desk) == "60.0 cm" and is_settled(desk)
}

test "a link's track is saved as one step to undo, and a reload doesn't lay it again" {
  tab = open_tab("/?box=spiral&track=SULL")
  expect table(tab) == "The Spiral: SULL" and is_settled(tab) and not tab.is_visible(complaint)
  expect saved_line(tab, "spiral") == "SULL"
  expect levels.all.count(level => saved_line(tab, level.id) is not none) == 1
  tab.click("Undo")
  expect line(tab) == "S" and tab.is_disabled("Undo")
  tab.click("Redo")
  expect line(tab) == "SULL"
  lay(tab, "S")
  tab.reload()
  expect table(tab) == "The Spiral: SULLS" and is_settled(tab)
  tab.click("Box 1: First Climb")
  expect line(tab) == "SULLSLL"
}

test "a link asks before it replaces the player's own track" {
  set_time_limit(120s)
  tab = open_helped("round-the-lake", "SUL")
  tab.click("Box 1: First Climb")
  tab.visit(to_the_lake)
  expect table(tab) == "Round the Lake: SUL"
  expect tab.is_visible(question) and tab.is_focused("Keep my track")
  expect tab.texts(css("dialog button")).sorted() == ["Keep my track", "Replace"]
  if each(true, false) { tab.press("escape") } else { tab.click("Keep my track") }
  expect line(tab) == "SUL" and tab.is_disabled("Undo") and is_settled(tab)
  tab.reload()
  expect table(tab) == "Round the Lake: SUL" and is_settled(tab)

  tab.visit(to_the_lake)
  tab.click("Replace")
  expect line(tab) == "SULLLL" and saved_line(tab, "round-the-lake") == "SULLLL" and is_settled(tab)
  tab.press("ctrl+z")
  expect line(tab) == "SUL" and tab.is_disabled("Undo")

  tab.click("Box 1: First Climb")
  tab.visit("/?box=round-the-lake&track=SUL")
  expect table(tab) == "Round the Lake: SUL" and tab.is_disabled("Undo") and is_settled(tab)
}

test "a link's question leaves the table in view" {
  tab = open_helped("round-the-lake", "SUL")
  tab.visit(to_the_lake)
  for width in [390, 1280] {
    tab.resize(width, 800)
    wait(1s)
    expect not tab.bounding_box(css("dialog")).overlaps(tab.bounding_box(css(".viewpoint")))
    expect tab.bounding_box(css("dialog")).y > tab.bounding_box(css(".viewpoint")).y
  }
}

test "an emptied box is the player's own track too, and a reload doesn't answer for it" {
  tab = open_helped("round-the-lake", "")
  tab.visit(to_the_lake)
  tab.reload()
  expect tab.is_visible(question) and saved_line(tab, "round-the-lake") == ""
}

test "a link tells a short straight from a long one, and may be empty or have things added" {
  (letters, added, distance) = each(
    ("SLLLUs", "&utm_source=mail", "56.8 cm"),
    ("SLLLUs", "#top?track=S", "56.8 cm"),
    ("SLLLUS", "", "62.7 cm"),
    ("", "", ""),
  )
  tab = open_tab("/?box=short-measure&track={letters}{added}")
  expect table(tab) == "Short Measure: {letters}" and is_settled(tab)
  expect if letters == "" { tab.is_visible("No track yet") } else { gap(tab) == distance }
}

test "a link that can't be laid changes nothing, and the page says so" {
  set_time_limit(120s)
  tab = open_helped("round-the-lake", "SUL")
  before = saved_progress(tab)
  for query in [
    "box=nowhere&track=S",
    "box=spiral",
    "track=S",
    "box=spiral&track=SXL",
    "box=first-climb&track=D",
    "box=first-climb&track=SULLSLLs",
    "box=short-measure&track=LLLLLLLLL",
  ] {
    tab.visit("/?{query}")
    wait(1m)
    expect table(tab) == "Round the Lake: SUL" and tab.is_visible(complaint) and is_settled(tab)
    expect saved_progress(tab) == before
  }

  for address in ["/", "/?utm_source=mail", "/#?box=spiral"] {
    tab.visit(address)
    expect table(tab) == "Round the Lake: SUL" and tab.count(css(".toast")) == 0
  }
}

test "a linked railway runs its train, and a linked near miss doesn't" {
  set_time_limit(120s)
  tab = open_tab("/")
  tab.set_frame_rate(10)
  lay(tab, "SDLLSLL")
  tab.visit("/?box=first-climb&track=SULLSLLSSLLDLL")
  tab.click("Replace")
  expect line(tab) == "SULLSLLSSLLDLL" and tab.is_visible("All aboard!")
  expect tab.count(css(".car")) == 4
  expect becomes_true(2s, () => tab.is_visible("Calling at Valley"))
  expect copy_link(tab) == "/?box=first-climb&track=SULLSLLSSLLDLL"

  tab.visit("/?box=last-gap&track=SLLLUUSDDLLLLLRRLRLL")
  expect gap(tab) == "2.6 cm" and tab.count(css(".car")) == 0
  expect tab.is_visible("Box 2: The Last Gap")
  expect tab.is_visible("Box 1: First Climb, finished unaided")
}

test "the game's keys do nothing while a link's question is open" {
  set_time_limit(120s)
  tab = open_helped("round-the-lake", "SUL")
  tab.visit(to_the_lake)
  if each(false, true) {
    tab.point_at(css("dialog"), -50.0, -50.0)
    tab.pointer_down()
    tab.pointer_up()
  }

  for key in ["l", "backspace", "f", "g", "p"] {
    tab.press(key)
    expect tab.is_visible(question) and saved_line(tab, "round-the-lake") == "SUL"
  }

  tab.press("escape")
  expect tab.count(css(".refusal p, .no-repair, .advice, .ghosts")) == 0
  tab.press("l")
  expect line(tab) == "SULL"
}

test "a link's question closes unanswered just when another tab changes this box's track" {
  other = open_helped("round-the-lake", "SUL")
  tab = open_tab(to_the_lake)
  other.click("Box 1: First Climb")
  lay(other, "S")
  wait(1s)
  expect tab.is_visible(question)
  other.click("Box 3: Round the Lake")
  lay(other, "L")
  wait(1s)
  expect is_settled(tab) and line(tab) == "SULL" and line(other) == "SULL"
}

test "a hint in another tab leaves a link's question open, and goes with Replace" {
  other = open_tab("/?box=round-the-lake&track=SUL&unaided=1")
  tab = open_tab(to_the_lake)
  other.click("Get a hint")
  wait(1s)
  expect tab.is_visible(question) and line(tab) == "SUL" and other.count(css(".advice")) == 1
  tab.click("Replace")
  wait(1s)
  for it in [tab, other] {
    expect line(it) == "SULLLL" and it.count(css(".advice")) == 0
    expect star_note(it) == must_start_over
  }
}

test "Replace doesn't lose a newer track that this tab hasn't heard of" {
  tab = open_helped("round-the-lake", "SUL")
  tab.visit(to_the_lake)
  save_unheard(tab, "round-the-lake", "SULL")
  tab.click("Replace")
  expect line(tab) == "SULL" and saved_line(tab, "round-the-lake") == "SULL" and is_settled(tab)
}

test "the longest railway goes through a link" {
  desk = open_tab(copy_link(open_helped("summit", longest_railway)), browser: "desk")
  expect table(desk) == "The Summit Line: {longest_railway}" and desk.is_visible("All aboard!")
  expect desk.is_visible("Box 7: The Summit Line, finished")
}

test "How to play explains links" {
  tab = open_tab("/")
  tab.click("How to play")
  expect tab.has_text(css("dialog"), "“Copy link” gives an address")
}

test "a link opens when nothing can be saved" {
  tab = open_tab("/")
  tab.set_storage_full(true)
  tab.visit(to_the_lake)
  expect table(tab) == "Round the Lake: SULLLL" and is_settled(tab)
}
