import json
import test_tabs { BrowserTab, css, open_blank_tab }
import url
import ./pieces { Piece, row, spell }
import ./progress { Progress }
import ./views/tray { label }

fn saved_text(box: Str, letters: Str) -> Text {
  var progress = Progress { open_box: box }
  progress.tracks[box] = letters
  json.encode(progress)
}

// Opens the page as if it had been left with this track in this box.
pub fn open_saved(box: Str, letters: Str) -> BrowserTab {
  tab = open_blank_tab()
  tab.store(:local, "mountain-railway", saved_text(box, letters))
  tab.visit("/")
  tab
}

// Saves a track as another tab would, in the moment before this one hears of it.
pub fn save_unheard(tab: BrowserTab, box: Str, letters: Str) {
  tab.store(:local, "mountain-railway", saved_text(box, letters), is_heard: false)
}

// Changes what's saved in any way, in the moment before this tab hears of it.
pub fn change_unheard(tab: BrowserTab, change: fn(edit Progress)) {
  var progress = saved_progress(tab)
  change(edit progress)
  tab.store(:local, "mountain-railway", json.encode(progress), is_heard: false)
}

pub fn saved_progress(tab: BrowserTab) -> Progress {
  json.decode<Progress>(tab.stored(:local, "mountain-railway") else return Progress {})
}

pub fn saved_line(tab: BrowserTab, box: Str) -> Text? {
  progress = saved_progress(tab)
  progress.tracks.get(box)
}

pub fn lay(tab: BrowserTab, letters: Str) {
  for piece in row(letters) { tab.click(label(piece)) }
}

// Presses Start over, and agrees to it.
pub fn start_over(tab: BrowserTab) {
  tab.click("Start over")
  tab.click(css("dialog button", text: "Start over"))
}

// The counts of curves, straights, short straights and ramps that the box shows.
pub fn spares(tab: BrowserTab) -> Text { tab.texts(css(".spare")).join(" ") }

// The track's pieces, as the strip lists them.
pub fn line(tab: BrowserTab) -> Text {
  names = List.filled_by(tab.count(css(".link-piece")), i => tab.name_of(css("#piece-{i + 1}")))
  spell(names.filter_map(name => Piece.all.first_where(piece => name.ends_with(", {piece.noun}"))))
}

// Presses Copy link, and gives the whole address that it copied, without its site.
pub fn copy_link(tab: BrowserTab) -> Text {
  tab.click("Copy link")
  copied = tab.copied() else panic("nothing was copied")
  site = url.resolve(copied, "/") else panic("a link has to name its site")
  copied[site.size - 1..]
}
