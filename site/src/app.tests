import test_tabs { css, open_tab, wait }
import ./page_helpers { lay, longest_line, open_helped, spares, start_over }

with test_tabs

test "pieces come out of the box and go back into it" {
  tab = open_tab("/")
  expect spares(tab) == "×4 ×2 ×0 ×1" and tab.is_disabled("Short")
  lay(tab, "SDL")
  expect spares(tab) == "×3 ×1 ×0 ×0" and tab.is_disabled("Up")
  tab.click("Take back")
  expect spares(tab) == "×4 ×1 ×0 ×0"
  for _ in 0..9 { tab.click("Take back") }
  expect spares(tab) == "×8 ×4 ×0 ×2" and tab.is_disabled("Take back")
}

test "starting over can be undone and redone" {
  tab = open_tab("/")
  lay(tab, "SD")
  start_over(tab)
  expect spares(tab) == "×4 ×2 ×0 ×1"
  tab.click("Undo")
  expect spares(tab) == "×4 ×1 ×0 ×0"
  tab.click("Redo")
  expect spares(tab) == "×4 ×2 ×0 ×1" and tab.is_disabled("Redo")
}

test "a piece that doesn't fit stays in the box, and the page says why" {
  tab = open_tab("/")
  lay(tab, "RR")
  expect tab.texts(css(".refusal p")) == ["The new right curve would run into a mountain."]
  expect spares(tab) == "×3 ×2 ×0 ×1"
  tab.click("Undo")
  expect tab.count(css(".refusal p")) == 0 and tab.is_disabled("Undo")
}

test "the largest box fits a phone, with its pieces in view under the table" {
  tab = open_tab("/")
  tab.resize(390, 800)
  tab.click("Box 7: The Summit Line")
  expect not tab.overflows_horizontally(css("html"))
  box = tab.bounding_box(css(".box"))
  expect box.y + box.height < 800.0
}

test "pressing things at random breaks nothing" {
  set_time_limit(120s)
  tab = open_tab("/")
  tab.set_frame_rate(4)
  tab.run_random_steps(80)
}

test "the table stays in the middle when the window changes shape" {
  tab = open_tab("/")
  for (width, height) in [(1366, 660), (1920, 1080), (390, 800)] {
    tab.resize(width, height)
    wait(1s)
    (stage, scene) = (tab.bounding_box(css(".stage")), tab.bounding_box(css(".scene")))
    expect (scene.x + scene.width / 2.0).is_near(stage.x + stage.width / 2.0, 1.0)
    expect (scene.y + scene.height / 2.0).is_near(stage.y + stage.height / 2.0, 1.0)
  }
}

test "a long line doesn't push its buttons under Undo and Redo" {
  tab = open_helped("summit", longest_line)
  tab.resize(1100, 760)
  tab.click("Piece 3, ramp up")
  expect not tab.bounding_box("Redo").overlaps(tab.bounding_box("instead of 3"))
}

test "the slider and the switch leave room for the zoom buttons on a small phone" {
  tab = open_tab("/")
  tab.resize(320, 640)
  expect not tab.bounding_box(css(".viewpoint")).overlaps(tab.bounding_box("Zoom in"))
}

test "no two controls overlap in any window, even with the longest line" {
  set_time_limit(120s)
  tab = open_helped("summit", longest_line)
  tab.click("Piece 35, ramp down")

  // The report scrolls, so it counts as one control.
  controls = css("button:not(.report *), .viewpoint, .caption p, .report")
  for width in [320, 340, 360, 390, 641, 844, 1024, 1025, 1180, 1280, 1920] {
    for height in [390, 650, 753, 820, 1080] {
      tab.resize(width, height)
      boxes = tab.bounding_boxes(controls)
      covered = boxes.filter(box => boxes.count(other => box.overlaps(other)) > 1)
      expect boxes.size > 70 and (width, height, covered.size) == (width, height, 0)
    }
  }
}
