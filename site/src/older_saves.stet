// Older pages saved every box under two keys. Those are never written now, but a tab that still has
// such a page open goes on writing them, so they're read along with today's save.
import json { Json }
import storage
import ./progress { BoxProgress }
import ./saved_box { SavedBox }

pub data OlderSave {
  open_box: Text = "",
  tracks: Map<Text, Text> = Map(),
  finished: List<Text> = [],
  // A save from before there were stars lacks this.
  helped: Map<Text, Bool> = Map(),
}

pub data OlderStars { boxes: List<Text> = [] }

// One box's share of an older save. Each of today's tracks is saved with a copy of this, by which
// we can tell if an older page has played the box since.
pub data OlderBox { letters: Text?, is_helped: Bool }

pub OlderSave is Json
pub OlderStars is Json
pub OlderBox is Json

pub data Older { save: OlderSave = OlderSave {}, stars: OlderStars = OlderStars {} }

pub helper older_slots(on.news) {
  live save = storage.slot("mountain-railway", OlderSave {}, on.outside_change: on.news())
  live stars = storage.slot("mountain-railway-stars", OlderStars {})

  pub live value = Older { save: @save.value, stars: @stars.value }

  pub fn read_again() { @save.read_again() }
}

// There's no telling how a track was built before there were stars, so it counts as helped.
pub fn Older.of(self, box: Str) -> OlderBox {
  letters = @save.tracks.get(box)
  OlderBox { letters, is_helped: @save.helped.get(box) else (letters is not none) }
}

// What today's save says of a box, with whatever older pages have to add.
pub fn Older.added_to(self, saved: SavedBox) -> BoxProgress {
  // No tick or star is lost from either, and an older page never clears today's help.
  claim result.has_tick == (saved.has_tick or @save.finished.has(saved.box))
  claim result.has_star == (saved.has_star or @stars.boxes.has(saved.box))
  claim if saved.progress().is_helped { result.is_helped }

  // An older save keeps its track and its help until the box is played again.
  claim if saved.track is none and not saved.has_had_help {
    result.letters == @of(saved.box).letters and result.is_helped == @of(saved.box).is_helped
  }

  (today, older) = (saved.progress(), @of(saved.box))
  replaced = saved.track?.replaces
  has_newer_track = older.letters is not none and older.letters != replaced?.letters
  BoxProgress {
    letters: if has_newer_track { older.letters } else { today.letters },
    is_helped: today.is_helped or (older.is_helped and older != replaced),
    has_tick: today.has_tick or @save.finished.has(saved.box),
    has_star: today.has_star or @stars.boxes.has(saved.box),
  }
}

// Whatever an older page has saved, if anything, a box reads back as play left it.
pub proof fn play_reads_back(older: Older, saved: SavedBox, now: BoxProgress) {
  spec again = older.added_to(saved.updated(older.added_to(saved), now, older.of(saved.box)))
  claim if now.letters is not none {
    again.letters == now.letters and again.is_helped == now.is_helped
  }

  claim if now.is_helped { again.is_helped }
  claim if now.has_tick { again.has_tick }
}
