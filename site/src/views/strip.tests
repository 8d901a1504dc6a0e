import test_tabs { BrowserTab, css, open_blank_tab, open_tab, wait }
import ../page_helpers { is_inside, lay, line, longest_line, spares }

with test_tabs

test "a picked piece is swapped, and the next goes at the end again" {
  tab = open_tab("/")
  tab.click("Piece 5, straight")
  lay(tab, "DL")
  expect line(tab) == "SULLDLLL" and spares(tab) == "×3 ×3 ×0 ×0"
}

test "a piece is picked on the table, to take it out or to put one before it" {
  tab = open_tab("/")
  tab.click(css("#handle-5"))
  tab.click("Take out 5")
  expect line(tab) == "SULLLL"
  tab.click(css("#handle-5"))
  tab.click("before 5")
  lay(tab, "U")
  expect line(tab) == "SULLULL"
}

test "picking a piece again lets go of it, and of the last refusal" {
  tab = open_tab("/")
  tab.click("Piece 2, ramp up")
  lay(tab, "D")
  expect tab.count(css(".handle.selected, .refusal p")) == 2
  tab.click("Piece 2, ramp up")
  expect tab.count(css(".handle.selected, .refusal p")) == 0
}

test "swapping a piece for its twin leaves nothing to undo" {
  tab = open_tab("/")
  tab.click("Piece 5, straight")
  lay(tab, "S")
  expect line(tab) == "SULLSLL" and tab.is_disabled("Undo")
}

test "a ramp can be flipped when the box has no more" {
  tab = open_tab("/")
  lay(tab, "U")
  expect tab.is_disabled("Down")
  tab.click("Piece 8, ramp up")
  lay(tab, "D")
  expect line(tab) == "SULLSLLD"
}

test "a swap that's refused changes nothing" {
  tab = open_tab("/")
  tab.click("Piece 2, ramp up")
  lay(tab, "D")
  expect tab.is_visible("The new ramp down would dig into the ground.") and line(tab) == "SULLSLL"
}

test "undoing the picked piece lets go of it" {
  tab = open_tab("/")
  lay(tab, "S")
  tab.click("Piece 8, straight")
  tab.click("Undo")
  lay(tab, "L")
  expect line(tab) == "SULLSLLL"
}

test "a piece is dragged to a new place" {
  tab = open_tab("/")
  tab.drag("Piece 2, ramp up", "Piece 1, straight")
  expect line(tab) == "USLLSLL"
}

test "a piece that's moved by the keys keeps the focus" {
  tab = open_tab("/")
  tab.focus("Move Piece 2, ramp up")
  for key in ["space", "left", "space"] { tab.press(key) }
  expect line(tab) == "USLLSLL"
  expect tab.name_of(css(":focus")) == "Move Piece 1, ramp up"
  for key in ["space", "right", "space"] { tab.press(key) }
  expect line(tab) == "SULLSLL"
  expect tab.name_of(css(":focus")) == "Move Piece 2, ramp up"
}

test "a move that doesn't fit is refused" {
  tab = open_tab("/")
  lay(tab, "D")
  tab.drag("Piece 8, ramp down", "Piece 1, straight")
  expect tab.is_visible("Piece 8 would dig into the ground.") and line(tab) == "SULLSLLD"
}

test "moving one curve closes the second box, as its note says" {
  tab = open_tab("/")
  tab.click("Box 2: The Last Gap")
  tab.drag("Piece 17, left curve", "Piece 7, straight")
  expect tab.is_visible("All aboard!")
}

test "the strip colors pieces by height, and the table numbers them as the strip does" {
  tab = open_tab("/")
  colors = [1, 2, 5].map(number => tab.attribute(css("#piece-{number}"), "style"))
  larch_halt = tab.attribute(css(".goals small", text: "height 1"), "style")
  expect colors.map(color => color == larch_halt) == [false, true, true]
  tab.click("Piece 5, straight")
  expect tab.texts(css(".handle.selected text")) == ["5"]
}

test "a refusal calls a piece by the number that it has on the table" {
  tab = open_tab("/")
  tab.click("Piece 2, ramp up")
  tab.click("Take out 2")

  // It's the straight that would get wet, and piece 4 is a curve.
  expect tab.texts(css(".refusal p"))
    == ["Piece 5 would be in the lake. Climb a step to bridge it."]
}

test "on a phone, tapping the same spot twice picks a piece and lets go of it" {
  tab = open_blank_tab()
  tab.add_touch_screen()
  tab.resize(each(320, 360, 390), 640)
  tab.visit("/?box=spiral&track=SLLLUSL")
  tab.scroll_by(css("h1"), 0.0, 200.0)
  wait(1s)
  places = tab.bounding_boxes(css(".laid-piece"))
  strip = tab.bounding_box(css(".strip"))
  for picked in ["2", ""] {
    tab.finger_down(css(".strip"), places[1].x - strip.x + 15.0, places[1].y - strip.y + 15.0)
    tab.finger_up()
    wait(700ms)
    expect tab.texts(css(".laid-piece[aria-pressed=true]")).join("") == picked
    expect line(tab) == "SLLLUSL"
    expect tab.bounding_boxes(css(".laid-piece")) == places
  }
}

fn caption_fits(tab: BrowserTab) -> Bool {
  room = tab.bounding_box(css(".caption"))
  tab.bounding_boxes(css(".caption *")).all(it => is_inside(it, room))
}

// Numbers of one digit and of two take different room, so they'd wrap at different widths.
test "at any width, no way of picking a piece or letting go moves the strip" {
  set_time_limit(120s)
  tab = open_blank_tab()
  if each(true, false) { tab.add_touch_screen() }
  tab.visit("/?box=summit&track={longest_line}")
  widths: List<Int> = each(
    List.filled_by(8, i => 320 + 8 * i),
    [390, 412, 430, 480, 520, 540, 560, 580],
    [640, 704, 705, 844, 1024, 1025, 1280, 1920],
  )
  for width in widths {
    tab.resize(width, 1200)
    places = tab.bounding_boxes(css(".laid-piece"))
    for step in [css("#piece-1"), css("#piece-28"), "before 28", "at the end", css("#handle-35")] {
      tab.click(step)
      expect caption_fits(tab)
      expect (width, step, tab.bounding_boxes(css(".laid-piece")) == places) == (width, step, true)
    }

    tab.press("escape")
    expect tab.bounding_boxes(css(".laid-piece")) == places
  }
}
