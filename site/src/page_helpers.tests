import test_tabs { BrowserTab, css }
import ./pieces { row }
import ./views/tray { label }

pub fn lay(tab: BrowserTab, letters: Str) {
  for piece in row(letters) { tab.click(label(piece)) }
}

// The counts of curves, straights, short straights and ramps that the box shows.
pub fn spares(tab: BrowserTab) -> Text { tab.texts(css(".spare")).join(" ") }
