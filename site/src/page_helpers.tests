import json
import test_tabs { BoundingBox, BrowserTab, css, open_blank_tab }
import url
import ./levels
import ./older_saves { Older, OlderSave }
import ./pieces { Piece, row, spell }
import ./progress { Progress }
import ./saved_box { SavedBox, SavedTrack }
import ./saves { progress_in }
import ./track { build }
import ./views/tray { label }

// What the note about the star can say. A box that has its star has no note.
pub const can_earn = "Finish without help for a star."
pub const must_start_over = "Start over to try for a star."

// What box 1 is called on the shelf, once it has a tick or a star.
pub const ticked = "Box 1: First Climb, finished"
pub const starred = "Box 1: First Climb, finished unaided"

// Box 7's answer, and the same with its last piece still in the box.
pub const longest_railway = "SSULLsLLLULUsLLLLLRULLLDSSRDLLLLLDDR"
pub const longest_line = longest_railway[..35]

// Opens the page on this track, in a box that's helped. The track comes in a save from before there
// were stars, so it needn't keep the rules, and there's nothing to undo.
pub fn open_helped(box: Str, letters: Str) -> BrowserTab {
  var save = OlderSave { open_box: box }
  save.tracks[box] = letters
  open_older_save(json.encode(save))
}

pub fn open_older_save(text: Str) -> BrowserTab {
  tab = open_blank_tab()
  save_as_older_page(tab, text)
  tab.visit("/")
  tab
}

// Writes the one key that older pages kept every box under.
pub fn save_as_older_page(tab: BrowserTab, text: Str, is_heard: Bool = true) {
  tab.store(:local, "mountain-railway", text, is_heard: is_heard)
}

// Saves a track as another tab would, in the moment before this one hears of it.
pub fn save_unheard(tab: BrowserTab, box: Str, letters: Str) {
  level = levels.all.first_where(it => it.id == box) else panic("there's no such box")
  track = build(level, row(letters))
  change_unheard(tab, progress => progress.record(track, false))
}

// Changes any box's track or help, in the moment before this tab hears of it.
pub fn change_unheard(tab: BrowserTab, change: fn(edit Progress)) {
  was = saved_progress(tab)
  var now = copy was
  change(edit now)
  for level in levels.all {
    box = level.id
    saved = saved_box(tab, box).updated(was.of(box), now.of(box), older(tab).of(box))
    for (part, text) in [("line", json.encode(saved.track)), ("help", "{saved.has_had_help}")] {
      tab.store(:local, "mountain-railway/{box}/{part}", text, is_heard: false)
    }
  }
}

fn older(tab: BrowserTab) -> Older {
  Older { save: json.decode<OlderSave>(tab.stored(:local, "mountain-railway") else "\{}") }
}

fn saved_box(tab: BrowserTab, box: Str) -> SavedBox {
  SavedBox {
    box,
    track: json.decode<SavedTrack?>(tab.stored(:local, "mountain-railway/{box}/line") else "null"),
    has_had_help: tab.stored(:local, "mountain-railway/{box}/help") == "true",
    has_tick: tab.stored(:local, "mountain-railway/{box}/tick") == "true",
    has_star: tab.stored(:local, "mountain-railway/{box}/star") == "true",
  }
}

pub fn saved_progress(tab: BrowserTab) -> Progress {
  open_box = tab.stored(:local, "mountain-railway/open-box").map(text => json.decode<Text>(text))
  progress_in(open_box, levels.all.map(level => saved_box(tab, level.id)), older(tab))
}

pub fn saved_line(tab: BrowserTab, box: Str) -> Text? { saved_progress(tab).of(box).letters }

pub fn lay(tab: BrowserTab, letters: Str) {
  for piece in row(letters) { tab.click(label(piece)) }
}

// Presses Start over, and agrees to it.
pub fn start_over(tab: BrowserTab) {
  tab.click("Start over")
  tab.click(css("dialog button", text: "Start over"))
}

// The counts of curves, straights, short straights and ramps that the box shows.
pub fn spares(tab: BrowserTab) -> Text { tab.texts(css(".spare")).join(" ") }

// The track's pieces, as the strip lists them.
pub fn line(tab: BrowserTab) -> Text {
  names = List.filled_by(tab.count(css(".laid-piece")), i => tab.name_of(css("#piece-{i + 1}")))
  spell(names.filter_map(name => Piece.all.first_where(piece => name.ends_with(", {piece.noun}"))))
}

pub fn star_note(tab: BrowserTab) -> Text { tab.texts(css(".star-note")).join("") }

// Presses Copy link, and gives the whole address that it copied, without its site.
pub fn copy_link(tab: BrowserTab) -> Text {
  tab.click("Copy link")
  copied = tab.copied() else panic("nothing was copied")
  site = url.resolve(copied, "/") else panic("a link has to name its site")
  copied[site.size - 1..]
}

pub fn is_inside(inner: BoundingBox, outer: BoundingBox) -> Bool {
  outer.x <= inner.x
    and inner.x + inner.width <= outer.x + outer.width
    and outer.y <= inner.y
    and inner.y + inner.height <= outer.y + outer.height
}

// What a screen reader was last told about a move or a refusal.
pub fn announced(tab: BrowserTab) -> Text {
  tab.texts(css("[aria-live=assertive], [role=alert]")).filter(it => it != "").join(" | ")
}
