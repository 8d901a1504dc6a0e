// Measures the words on the table, as the browser draws them.
import test_tabs { BoundingBox, BrowserTab, css, open_tab }

with test_tabs

// The browser leaves out the pale halo round the letters, which covers things too.
fn boxes(tab: BrowserTab, selector: Str) -> List<BoundingBox> {
  if tab.count(css(selector)) == 0 { return [] }
  tab.bounding_boxes(css(selector)).map(box => {
    halo = box.height / 8.0
    (width, height) = (box.width + 2.0 * halo, box.height + 2.0 * halo)
    BoundingBox { x: box.x - halo, y: box.y - halo, width, height }
  })
}

test "no number covers a word of the second box's repair" {
  tab = open_tab("/")
  tab.resize(1280, 800)
  for target in ["Box 2: The Last Gap", "Find a repair"] { tab.click(target) }
  expect tab.texts(css(".ghosts text")) == ["down", "down"]
  numbers = boxes(tab, ".handle circle")
  for word in boxes(tab, ".ghosts text") { expect not numbers.any(number => number.overlaps(word)) }
}

test "on a phone, the first gap's figure is clear of Valley" {
  tab = open_tab("/")
  tab.resize(390, 800)
  (figure, valley) = (boxes(tab, ".gap-marker text")[0], boxes(tab, ".sign text")[0])
  expect not figure.overlaps(valley)
}
