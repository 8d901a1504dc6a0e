import test_tabs { BrowserTab, css, open_tab, wait }
import ../page_helpers { copy_link, lay, line, open_helped, start_over }

with test_tabs

test "Copy link copies the box and its track, and changes neither" {
  tab = open_tab("/")
  lay(tab, "SD")
  expect not tab.is_visible("Link copied.")
  expect copy_link(tab) == "/?box=first-climb&track=SULLSLLSD&unaided=1"
  expect tab.is_visible("Link copied.") and tab.count(css("dialog")) == 0
  expect line(tab) == "SULLSLLSD" and tab.address() == "/"
  tab.click("Undo")
  expect line(tab) == "SULLSLLS"
}

test "a link follows the open box, and leaves out the rest of the address" {
  tab = open_tab("/?utm_source=mail#top")
  tab.click("Box 5: Short Measure")
  lay(tab, "s")
  expect copy_link(tab) == "/?box=short-measure&track=Ss&unaided=1"
  for _ in 0..2 { tab.click("Take back") }
  expect copy_link(tab) == "/?box=short-measure&track=&unaided=1"
}

test "a link isn't marked unaided while its box is helped" {
  tab = open_tab("/")
  tab.click("Peek at the lid")
  lay(tab, "SDLLSLL")
  expect copy_link(tab) == "/?box=first-climb&track=SULLSLLSDLLSLL"
  start_over(tab)
  expect copy_link(tab) == "/?box=first-climb&track=SULLSLL&unaided=1"
  tab.click("Undo")
  expect copy_link(tab) == "/?box=first-climb&track=SULLSLLSDLLSLL"
}

type RefusingClipboard {}

RefusingClipboard is Copier {
  fn write(self, _text: Str) -> Copier.write { :refused }
}

test "if the browser won't copy, the link is shown to select" with Copier = RefusingClipboard {} {
  tab = open_helped("spiral", "SULL")
  tab.click("Copy link")
  expect tab.value("Link").ends_with("/?box=spiral&track=SULL") and tab.is_focused("Link")
  expect not tab.is_visible("Link copied.")
  tab.press("s")
  if each(true, false) { tab.click("Close") } else { tab.press("escape") }
  expect tab.count(css("dialog")) == 0 and line(tab) == "SULL" and tab.is_focused("Copy link")
}

test "Copy link doesn't make a laptop's page scroll, or take a row of a phone's" {
  tab = open_helped("spiral", "S")
  for (width, height) in [(1025, 640), (1366, 753)] {
    tab.resize(width, height)
    expect tab.bounding_box(css(".page")).height == F64(height)
  }

  tab.resize(320, 640)
  expect tab.bounding_box("Copy link").y == tab.bounding_box("How to play").y
}
