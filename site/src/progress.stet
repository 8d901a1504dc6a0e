// What the browser remembers between visits.
import json { Json }
import ./level { Level }
import ./levels
import ./pieces { parse, spell }
import ./track { Track, build }

// Boxes are named by their ids, and a track is kept as its letters.
pub data Progress {
  open_box: Text = "",
  tracks: Map<Text, Text> = Map(),
  finished: List<Text> = [],
}

pub Progress is Json

pub fn Progress.record(edit self, track: Track) {
  // Taking a railway apart, or playing another box, never loses a tick.
  claim every id in old @finished { @finished.has(id) }

  // A box earns its tick just by being finished.
  spec box = track.level.id
  claim every id: Text {
    @finished.has(id) == ((old @finished).has(id) or (id == box and track.is_finished()))
  }

  // The track is filed under its own box, and no other box's is touched.
  claim @open_box == box and @tracks.get(box) == spell(track.pieces)
  claim every id: Text { id == box or @tracks.get(id) == (old @tracks).get(id) }

  @open_box = track.level.id
  @tracks[track.level.id] = spell(track.pieces)
  if track.is_finished() { @finished.push_unique(track.level.id) }
}

pub fn Progress.open_level(self) -> Level {
  levels.all.first_where(level => level.id == @open_box) else levels.all[0]
}

// Saved letters may have been edited by hand, so they're held to the rules like any others.
pub fn Progress.track_for(self, level: Level) -> Track {
  claim identical(result.level, level)

  // A saved track that keeps the rules is never thrown away.
  claim every saved: Track {
    if identical(saved.level, level)
        and @tracks.get(level.id) is some(text)
        and parse(text) == saved.pieces {
      result.pieces == saved.pieces
    }
  }

  // One that breaks a rule keeps every piece that it can.
  claim every kept: Track {
    if identical(kept.level, level)
        and @tracks.get(level.id) is some(text)
        and parse(text) is some(saved)
        and saved.starts_with(kept.pieces) {
      saved.starts_with(result.pieces) and result.pieces.size >= kept.pieces.size
    }
  }

  letters = @tracks.get(level.id) else return opening(level)
  pieces = parse(letters) else return opening(level)
  for size in reverse 0..=min(pieces.size, level.stock.total()) {
    invariant every kept: Track {
      if identical(kept.level, level) and pieces.starts_with(kept.pieces) {
        kept.pieces.size <= size
      }
    }

    return build(level, pieces[..size]) catch _ { continue }
  }

  panic("an empty track can't be built")
}

pub fn opening(level: Level) -> Track {
  build(level, level.opening) catch _ { panic("a box's opening can't be built") }
}
