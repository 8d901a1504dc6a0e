// What's saved for one box. A browser has no lock on its storage, so when two tabs write a key at
// once, one write is lost. Each part here has a key of its own, and only a changed part is written.
import json { Json }
import ./older_saves { OlderBox }
import ./progress { BoxProgress }

pub data SavedTrack {
  letters: Text,
  // A track's help is saved with it, so that the two stay together whichever tab's write is kept.
  had_help: Bool,
  // Only older_saves.stet reads this.
  replaces: OlderBox,
}

pub SavedTrack is Json

pub data SavedBox {
  box: Text,
  track: SavedTrack? = none,
  // This is apart from the track, so that another tab's track can't make the box forget a hint.
  has_had_help: Bool = false,
  has_tick: Bool = false,
  has_star: Bool = false,
}

pub fn SavedBox.progress(self) -> BoxProgress {
  // Whichever tabs wrote the parts, help that's in either of them counts.
  claim if @has_had_help or @track?.had_help == true { result.is_helped }

  BoxProgress {
    letters: @track?.letters,
    is_helped: @has_had_help or (@track?.had_help else false),
    has_tick: @has_tick,
    has_star: @has_star,
  }
}

// The parts to save when play has taken this box from `was` to `now`.
pub fn SavedBox.updated(self, was: BoxProgress, now: BoxProgress, replaces: OlderBox) -> SavedBox {
  claim result.has_tick == (@has_tick or now.has_tick)
  claim result.box == @box and result.has_star == @has_star

  // A change to another box writes neither this one's track nor its help.
  claim if now.letters == was.letters and now.is_helped == was.is_helped {
    result.track == @track and result.has_had_help == @has_had_help
  }

  // Getting help doesn't write the track, and a track is never written without its help.
  claim if now.letters == was.letters and now.is_helped { result.track == @track }
  claim result.track == @track or result.track?.had_help == now.is_helped

  var saved = SavedBox { ..self, has_tick: @has_tick or now.has_tick }
  if now.letters == was.letters and now.is_helped == was.is_helped { return saved }
  if now.letters is some(letters) and (letters != was.letters or not now.is_helped) {
    saved.track = SavedTrack { letters, had_help: now.is_helped, replaces }
  }

  saved.has_had_help = now.is_helped
  saved
}
