import test_tabs { BrowserTab, css, open_tab, wait }
import ../levels
import ../page_helpers { lay, open_helped }
import ../pieces { Piece }
import ../scene/camera { Camera, Viewpoint }
import ../scene/color { height_color }
import ../scene/track_model
import ../track { lay_out }
import ./tray { label }

with test_tabs

// From above, the first table has 5 units to the centimeter, and the flag is at (-100, 150).
fn open_plan() -> BrowserTab {
  tab = open_tab("/")
  tab.click("From above")
  tab.type("Turn", "0")
  tab
}

test "the tape runs from the loose end to the flag, however the table is turned" {
  tab = open_plan()
  expect tab.attribute(css(".tape"), "d") == "M100.0 -150.0 -100.0 150.0"
  expect tab.texts(css(".gap-marker text")) == ["72.1 cm"]
  tab.type("Turn", "180")
  expect tab.attribute(css(".tape"), "d") == "M-100.0 150.0 100.0 -150.0"
}

test "resting on a piece shows where it would go" {
  tab = open_plan()
  tab.hover("Straight")
  ghost = tab.attribute(css(".ghosts-planned path"), "d") else ""
  expect ghost.starts_with("M100.0 -165.0 83.3 -165.0") and ghost.ends_with("100.0 -135.0Z")
  tab.hover("Take back")
  expect tab.count(css(".ghosts path")) == 0
}

test "tabbing to a piece shows where it would go" {
  tab = open_plan()
  tab.press_in("Right", "tab")
  expect tab.is_focused("Straight") and tab.count(css(".ghosts-planned path")) == 1
}

fn planned(tab: BrowserTab) -> Text? {
  outline = css(".ghosts-planned path")
  if tab.count(outline) == 0 { none } else { tab.attribute(outline, "d") }
}

test "tabbing through the box, either way, shows just what a pointer would" {
  tab = open_helped("summit", "SSU")
  (from, key, pieces) =
    each(("How to play", "tab", Piece.all.list()), ("Take back", "shift+tab", Piece.all.reversed()))
  var by_pointer = List<Text>()
  for piece in pieces {
    tab.hover(label(piece))
    by_pointer.push(planned(tab) else panic("the pointer got no outline"))
  }

  tab.hover(from)
  tab.focus(from)
  for outline in by_pointer {
    tab.press(key)
    expect planned(tab) == outline
  }

  tab.press(key)
  expect planned(tab) is none
}

test "no outline is left behind by a finger, or by a button that ran out while it had the focus" {
  tab = open_tab("/")
  _ = tab.bounding_box("Up")  // This moves the test to Chromium, whose focus it's about.
  tab.tap("Straight")
  expect planned(tab) is none
  for key in ["tab", "enter"] { tab.press(key) }
  wait(1s)
  expect tab.is_disabled("Up")
  tab.press_in("Take back", "enter")
  expect planned(tab) is none
}

test "the pointer keeps its outline when a click takes the focus from another piece" {
  tab = open_helped("summit", "SS")
  lay(tab, "L")
  tab.hover("Straight")
  lay(tab, "S")
  expect planned(tab) is not none
}

test "a refused piece is outlined" {
  tab = open_plan()
  lay(tab, "RR")
  expect tab.count(css(".ghosts-refused path")) == 1
}

test "a piece's rails are drawn where it's laid" {
  tab = open_plan()
  rails = css(`.diorama path[d="M100.0 -158.0 50.0 -158.0M100.0 -142.0 50.0 -142.0"]`)
  expect tab.count(rails) == 0
  lay(tab, "S")
  expect tab.count(rails) == 1
}

test "the train is drawn abreast of the station that it's calling at" {
  tab = open_plan()
  tab.set_frame_rate(10)
  lay(tab, "SDLLSLL")

  // The middle coach is 10 cm long, and Valley is 10 cm along the line.
  coach = css(`.car path[d="M-75.0 158.5 -25.0 158.5 -25.0 141.5 -75.0 141.5Z"]`)
  expect tab.count(coach) == 0
  wait(1s)
  expect tab.is_visible("Calling at Valley") and tab.count(coach) == 1
}

test "the compass turns with the table" {
  tab = open_plan()
  tab.type("Turn", "90")

  // The loose end is north of the flag, and north is now to the left.
  expect tab.attribute(css(".tape"), "d") == "M-150.0 -100.0 150.0 100.0"
  expect tab.attribute(css(".compass text", text: "N"), "x") == "-38"
  expect tab.attribute(css(".compass g"), "transform") == "rotate(-90)"
}

test "a station's ring is drawn 17 cm from its middle" {
  tab = open_plan()
  for _ in 0..5 { tab.click("Take back") }
  expect (tab.attribute(css(".reach"), "d") else "").starts_with("M350.0 ")
}

// The page adds "ff" to a color, for fully opaque.
fn tint(height: Int) -> Text { "[fill='{height_color(height).css()}ff']" }

test "the lid has each station's color beside that station" {
  tab = open_helped("summit", "SS")
  tab.press("p")

  // These are the rings of Pinewood, Snowline, Summit and Echo Wall.
  rings = tab.bounding_boxes(css(".reach"))
  for i, height in [1, 3, 4, 2] {
    expect tab.bounding_boxes(css(".ghosts-lid {tint(height)}")).any(it => it.overlaps(rings[i]))
  }
}

test "each piece of the lid has its height's color, and none is drawn over a higher one" {
  tab = open_helped("summit", "")
  tab.press("p")
  level = levels.all[6]
  seen_by = Camera(level.tabletop, Viewpoint {})
  for laid in lay_out(level.lid) {
    path = "[d='{seen_by.outline(track_model.outline(laid))}']"
    expect tab.count(css(".ghosts-lid {path}{tint(laid.high())}")) == 1
  }

  for high in 1..=4 {
    for low in 0..high {
      expect tab.count(css(".ghosts-lid {tint(low)} ~ {tint(high)}")) > 0
      expect tab.count(css(".ghosts-lid {tint(high)} ~ {tint(low)}")) == 0
    }
  }
}
