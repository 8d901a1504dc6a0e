import json
import test_tabs { BoundingBox, BrowserTab, css, open_blank_tab }
import url
import ./levels
import ./pieces { Piece, row, spell }
import ./progress { Progress }
import ./saved_box { Line, SavedBox }
import ./views/tray { label }

// Opens the page as if an older one had been left with this track in this box.
pub fn open_saved(box: Str, letters: Str) -> BrowserTab {
  var progress = Progress { open_box: box }
  progress.tracks[box] = letters
  tab = open_blank_tab()
  tab.store(:local, "mountain-railway", json.encode(progress))
  tab.visit("/")
  tab
}

// Saves a track as another tab would, in the moment before this one hears of it.
pub fn save_unheard(tab: BrowserTab, box: Str, letters: Str) {
  change_unheard(tab, progress => progress.tracks[box] = letters)
}

// Changes any box's track or help, in the moment before this tab hears of it.
pub fn change_unheard(tab: BrowserTab, change: fn(edit Progress)) {
  var progress = saved_progress(tab)
  change(edit progress)
  for level in levels.all {
    var saved = saved_box(tab, level.id)
    saved.keep(progress, older_save(tab))
    for (part, text) in [("line", json.encode(saved.line)), ("help", "{saved.has_had_help}")] {
      tab.store(:local, "mountain-railway/{level.id}/{part}", text, is_heard: false)
    }
  }
}

fn older_save(tab: BrowserTab) -> Progress {
  json.decode<Progress>(tab.stored(:local, "mountain-railway") else return Progress {})
}

fn saved_box(tab: BrowserTab, box: Str) -> SavedBox {
  SavedBox {
    box,
    line: json.decode<Line?>(tab.stored(:local, "mountain-railway/{box}/line") else "null"),
    has_had_help: tab.stored(:local, "mountain-railway/{box}/help") == "true",
    has_tick: tab.stored(:local, "mountain-railway/{box}/tick") == "true",
  }
}

pub fn saved_progress(tab: BrowserTab) -> Progress {
  var progress = older_save(tab)
  if tab.stored(:local, "mountain-railway/open-box") is some(text) {
    progress.open_box = json.decode<Text>(text)
  }

  for level in levels.all { saved_box(tab, level.id).lay_over(edit progress) }
  progress
}

pub fn saved_line(tab: BrowserTab, box: Str) -> Text? {
  progress = saved_progress(tab)
  progress.tracks.get(box)
}

pub fn lay(tab: BrowserTab, letters: Str) {
  for piece in row(letters) { tab.click(label(piece)) }
}

// Presses Start over, and agrees to it.
pub fn start_over(tab: BrowserTab) {
  tab.click("Start over")
  tab.click(css("dialog button", text: "Start over"))
}

// The counts of curves, straights, short straights and ramps that the box shows.
pub fn spares(tab: BrowserTab) -> Text { tab.texts(css(".spare")).join(" ") }

// The track's pieces, as the strip lists them.
pub fn line(tab: BrowserTab) -> Text {
  names = List.filled_by(tab.count(css(".link-piece")), i => tab.name_of(css("#piece-{i + 1}")))
  spell(names.filter_map(name => Piece.all.first_where(piece => name.ends_with(", {piece.noun}"))))
}

// Presses Copy link, and gives the whole address that it copied, without its site.
pub fn copy_link(tab: BrowserTab) -> Text {
  tab.click("Copy link")
  copied = tab.copied() else panic("nothing was copied")
  site = url.resolve(copied, "/") else panic("a link has to name its site")
  copied[site.size - 1..]
}

pub fn is_inside(inner: BoundingBox, outer: BoundingBox) -> Bool {
  outer.x <= inner.x
    and inner.x + inner.width <= outer.x + outer.width
    and outer.y <= inner.y
    and inner.y + inner.height <= outer.y + outer.height
}

// What a screen reader was last told about a move or a refusal.
pub fn announced(tab: BrowserTab) -> Text {
  tab.texts(css("[aria-live=assertive], [role=alert]")).filter(it => it != "").join(" | ")
}
