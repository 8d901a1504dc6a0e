// Measures the words on the table, as the browser draws them.
import test_tabs { BoundingBox, BrowserTab, css, open_tab }
import ../answers { answers_to }
import ../hint { advise }
import ../levels
import ../page_helpers { open_helped }
import ../pieces { Piece, spell }
import ../progress { opening }
import ../repair { suggest }
import ../track { Track, lay_out }

with test_tabs

// The browser leaves out the pale halo round the letters, which covers things too.
fn boxes(tab: BrowserTab, selector: Str) -> List<BoundingBox> {
  if tab.count(css(selector)) == 0 { return [] }
  tab.bounding_boxes(css(selector)).map(box => {
    halo = box.height / 8.0
    (width, height) = (box.width + 2.0 * halo, box.height + 2.0 * halo)
    BoundingBox { x: box.x - halo, y: box.y - halo, width, height }
  })
}

test "no number covers a word of the second box's repair" {
  tab = open_tab("/")
  tab.resize(1280, 800)
  for target in ["Box 2: The Last Gap", "Find a repair"] { tab.click(target) }
  expect tab.texts(css(".ghosts text")) == ["down", "down"]
  numbers = boxes(tab, ".handle circle")
  for word in boxes(tab, ".ghosts text") { expect not numbers.any(number => number.overlaps(word)) }
}

test "on a phone, the first gap's figure is clear of Valley" {
  tab = open_tab("/")
  tab.resize(390, 800)
  (figure, valley) = (boxes(tab, ".gap-marker text")[0], boxes(tab, ".sign text")[0])
  expect not figure.overlaps(valley)
}

// How many ramps an outline of this row shows.
fn new_ramps(pieces: [Piece], railway: Track) -> Int {
  lay_out(pieces).count(laid => laid.piece.kind == :ramp and not railway.laid.has(laid))
}

fn expect_clear_words(tab: BrowserTab, ramps: Int) {
  for width in [1280, 390] {
    tab.resize(width, 800)
    words = boxes(tab, ".gap-marker text, .ghosts text")
    all = words + boxes(tab, ".handle circle, .handle text, .sign text")
    covered = words.count(word => all.count(other => word.overlaps(other)) != 1)
    expect (width, words.size, covered) == (width, ramps + 1, 0)

    // A word that has made way is still by its outline.
    outlines = boxes(tab, ".ghosts path")
    for word in boxes(tab, ".ghosts text") {
      near = BoundingBox { ..word, y: word.y - word.height, height: word.height * 3.0 }
      expect outlines.any(outline => outline.overlaps(near))
    }
  }
}

fn expect_clear_with_any_help(railway: Track) {
  tab = open_helped(railway.level.id, spell(railway.pieces))
  lid_ramps = new_ramps(railway.level.lid, railway)
  expect_clear_words(tab, 0)
  tab.press("p")
  expect_clear_words(tab, lid_ramps)
  for i, repair in suggest(railway) {
    tab.click(if i == 0 { "Find a repair" } else { "Another" })
    ramps = new_ramps(repair.mended.pieces, railway)
    expect_clear_words(tab, lid_ramps + ramps)
    tab.press("p")
    expect_clear_words(tab, ramps)
    tab.press("p")
  }
}

test "in every box's opening, all the words are there and clear, with any help showing" {
  set_time_limit(120s)
  expect_clear_with_any_help(opening(levels.all[each(0..levels.all.size)]))
}

test "in every box's opening, all the words are there and clear with a hint showing" {
  set_time_limit(120s)
  level = levels.all[each(0..levels.all.size)]
  tab = open_helped(level.id, spell(level.opening))
  tab.press("g")
  hint = advise(opening(level), answers_to(level))
  if hint is :go_on(_, _) { tab.click("Show the next piece") }
  expect_clear_words(tab, if hint is :go_on(_, :up | :down) { 1 } else { 0 })
}

test "in every box's opening, the stations' names and heights are whole" {
  set_time_limit(120s)
  tab = open_tab("/")
  tab.resize(each(390, 1280), 800)
  for i, level in levels.all {
    tab.click("Box {i + 1}: {level.name}")
    (stage, signs) = (tab.bounding_box(css(".stage")), boxes(tab, ".sign text"))
    covers = signs + tab.bounding_boxes(css(".viewpoint, .stage button"))
    expect signs.size == level.stations.size
    for sign in signs {
      expect stage.x <= sign.x and sign.x + sign.width <= stage.x + stage.width
      expect stage.y <= sign.y and sign.y + sign.height <= stage.y + stage.height
      expect covers.count(other => sign.overlaps(other)) == 1
    }
  }
}

test "the signs are larger on a phone, and follow the window's width" {
  tab = open_tab("/")
  for (width, size) in [(390, "30"), (1280, "21"), (640, "30")] {
    tab.resize(width, 800)
    expect tab.count(css(".marker text[font-size='{size}']")) == 3
  }
}
