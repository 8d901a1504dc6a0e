import test_tabs { BrowserTab, css, open_tab }
import ../page_helpers { lay }

with test_tabs

// From above, the first table has 5 units to the centimeter, and the flag is at (-100, 150).
fn open_plan() -> BrowserTab {
  tab = open_tab("/")
  tab.click("From above")
  tab.type("Turn", "0")
  tab
}

test "the tape runs from the loose end to the flag, however the table is turned" {
  tab = open_plan()
  expect tab.attribute(css(".tape"), "d") == "M100.0 -150.0 -100.0 150.0"
  expect tab.texts(css(".gap-marker text")) == ["72.1 cm"]
  tab.type("Turn", "180")
  expect tab.attribute(css(".tape"), "d") == "M-100.0 150.0 100.0 -150.0"
}

test "resting on a piece shows where it would go" {
  tab = open_plan()
  tab.hover("Straight")
  ghost = tab.attribute(css(".ghosts-planned path"), "d") else ""
  expect ghost.starts_with("M100.0 -165.0 83.3 -165.0") and ghost.ends_with("100.0 -135.0Z")
  tab.hover("Take back")
  expect tab.count(css(".ghosts path")) == 0
}

test "a refused piece is outlined" {
  tab = open_plan()
  lay(tab, "RR")
  expect tab.count(css(".ghosts-refused path")) == 1
}
