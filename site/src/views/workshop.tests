import test_tabs { css, open_tab }
import ../page_helpers { lay, line, spares }

with test_tabs

test "a repair is described, drawn, made and undone" {
  tab = open_tab("/")
  lay(tab, "SDLLSLR")
  tab.click("Find a repair")
  expect tab.texts(css(".suggestion li")) == ["Flip piece 14 to make a left curve"]
  expect tab.is_visible("That finishes the railway.") and tab.count(css(".ghosts-mended path")) == 1
  tab.click("Mend it")
  expect line(tab) == "SULLSLLSDLLSLL" and spares(tab) == "×0 ×0 ×0 ×0"
  tab.click("Undo")
  expect line(tab) == "SULLSLLSDLLSLR"
}

test "the repair that's made is the one that's showing" {
  tab = open_tab("/")
  lay(tab, "SLLS")
  curve = "Add a left curve at the end"
  tab.click("Find a repair")
  expect tab.texts(css(".suggestion :is(h4, li)"))
    == ["Repair 1 of 2", "Add a ramp down before piece 8", curve, curve]
  tab.click("Another")
  expect tab.texts(css(".suggestion :is(h4, li)"))
    == ["Repair 2 of 2", "Add a ramp down before piece 9", curve, curve]
  tab.click("Mend it")
  expect line(tab) == "SULLSLLSDLLSLL"
}

test "a repair is withdrawn when the track changes" {
  tab = open_tab("/")
  for _ in 0..7 { tab.click("Take back") }
  lay(tab, "ULLSLLDLLSL")
  tab.click("Find a repair")
  expect tab.texts(css(".suggestion p")) == ["That finishes the railway."]
  tab.click("Take back")
  expect tab.count(css(".suggestion")) == 0 and tab.count(css(".ghosts-mended")) == 0
}

test "a gap that's too wide has no repair, but the lid shows the way" {
  tab = open_tab("/")
  tab.click("Find a repair")
  expect tab.has_text(css(".no-repair"), "No swap of up to three pieces closes this gap.")
  tab.click("Peek at the lid")
  expect tab.count(css(".ghosts-lid path")) == 7
  expect tab.texts(css(".ghosts-lid text")) == ["down"]
  tab.click("Peek at the lid")
  expect tab.count(css(".ghosts-lid path")) == 0
}
