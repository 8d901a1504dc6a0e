import test_tabs { BrowserTab, css }
import ./pieces { Piece, row, spell }
import ./views/tray { label }

pub fn lay(tab: BrowserTab, letters: Str) {
  for piece in row(letters) { tab.click(label(piece)) }
}

// The counts of curves, straights, short straights and ramps that the box shows.
pub fn spares(tab: BrowserTab) -> Text { tab.texts(css(".spare")).join(" ") }

// The track's pieces, as the strip lists them.
pub fn line(tab: BrowserTab) -> Text {
  names = List.filled_by(tab.count(css(".link-piece")), i => tab.name_of(css("#piece-{i + 1}")))
  spell(names.filter_map(name => Piece.all.first_where(piece => name.ends_with(", {piece.noun}"))))
}
