// What the browser remembers between visits.
import json { Json }
import ./level { Level }
import ./levels
import ./pieces { parse, spell }
import ./track { Track, build }

// Boxes are named by their ids, and a track is kept as its letters.
pub data Progress {
  open_box: Text = "",
  tracks: Map<Text, Text> = Map(),
  finished: List<Text> = [],
}

pub Progress is Json

pub fn Progress.record(edit self, track: Track) {
  // Taking a railway apart, or playing another box, never loses a tick.
  claim every id in old @finished { @finished.has(id) }

  @open_box = track.level.id
  @tracks[track.level.id] = spell(track.pieces)
  if track.is_finished() { @finished.push_unique(track.level.id) }
}

pub fn Progress.open_level(self) -> Level {
  levels.all.first_where(level => level.id == @open_box) else levels.all[0]
}

// Saved letters may have been edited by hand, so they're held to the rules like any others.
pub fn Progress.track_for(self, level: Level) -> Track {
  letters = @tracks.get(level.id) else return opening(level)
  pieces = parse(letters) else return opening(level)
  build(level, pieces) catch _ { opening(level) }
}

fn opening(level: Level) -> Track {
  build(level, level.opening) catch _ { panic("a box's opening can't be built") }
}
