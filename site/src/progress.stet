// What the browser remembers between visits.
import json { Json }
import ./level { Level }
import ./levels
import ./pieces { parse, spell }
import ./track { Track, build }

// Boxes are named by their ids, and a track is kept as its letters. Older pages saved this whole,
// and saved_box.stet now splits it up.
pub data Progress {
  open_box: Text = "",
  tracks: Map<Text, Text> = Map(),
  finished: List<Text> = [],
  // Older saves lack this, so read it with `is_helped`.
  helped: Map<Text, Bool> = Map(),
}

pub Progress is Json

// There's no telling how an older save's track was built, so it counts as helped.
pub fn Progress.is_helped(self, box: Str) -> Bool { @helped.get(box) else @tracks.has(box) }

pub fn Progress.record(edit self, track: Track, had_help: Bool) {
  // Taking a railway apart, or playing another box, never loses a tick.
  claim every id in old @finished { @finished.has(id) }

  // A box earns its tick just by being finished.
  spec box = track.level.id
  claim every id: Text {
    @finished.has(id) == ((old @finished).has(id) or (id == box and track.is_finished()))
  }

  // The track is filed under its own box, and no other box's is touched.
  claim @open_box == box and @tracks.get(box) == spell(track.pieces)
  claim every id: Text { id == box or @tracks.get(id) == (old @tracks).get(id) }

  // Help that any tab has had still counts, and saving a track isn't help in itself.
  claim every id: Text {
    @is_helped(id) == ((old self).is_helped(id) or (id == box and had_help))
  }

  @helped[track.level.id] = had_help or @is_helped(track.level.id)
  @open_box = track.level.id
  @tracks[track.level.id] = spell(track.pieces)
  if track.is_finished() { @finished.push_unique(track.level.id) }
}

pub fn Progress.record_help(edit self, box: Str) {
  claim every id: Text { @is_helped(id) == (id == box or (old self).is_helped(id)) }
  claim identical(self, Progress { ..old self, helped: @helped })

  @helped[box] = true
}

pub fn Progress.start_over(edit self, level: Level) {
  claim every id: Text {
    @is_helped(id) == (id != level.id and (old self).is_helped(id))
  }

  // Nothing that was built with help is left in the box, and nothing else is lost.
  claim @tracks.get(level.id) == spell(level.opening)
  claim every id: Text { id == level.id or @tracks.get(id) == (old @tracks).get(id) }
  claim every id in old @finished { @finished.has(id) }

  @record(opening(level), false)
  @helped[level.id] = false
}

pub fn Progress.open_level(self) -> Level {
  levels.all.first_where(level => level.id == @open_box) else levels.all[0]
}

// Saved letters may have been edited by hand, so they're held to the rules like any others.
pub fn Progress.track_for(self, level: Level) -> Track {
  claim identical(result.level, level)

  // A saved track that keeps the rules is never thrown away.
  claim every saved: Track {
    if identical(saved.level, level)
        and @tracks.get(level.id) is some(text)
        and parse(text) == saved.pieces {
      result.pieces == saved.pieces
    }
  }

  // One that breaks a rule keeps every piece that it can.
  claim every kept: Track {
    if identical(kept.level, level)
        and @tracks.get(level.id) is some(text)
        and parse(text) is some(saved)
        and saved.starts_with(kept.pieces) {
      saved.starts_with(result.pieces) and result.pieces.size >= kept.pieces.size
    }
  }

  letters = @tracks.get(level.id) else return opening(level)
  pieces = parse(letters) else return opening(level)
  for size in reverse 0..=min(pieces.size, level.stock.total()) {
    invariant every kept: Track {
      if identical(kept.level, level) and pieces.starts_with(kept.pieces) {
        kept.pieces.size <= size
      }
    }

    return build(level, pieces[..size]) catch _ { continue }
  }

  panic("an empty track can't be built")
}

pub fn opening(level: Level) -> Track {
  build(level, level.opening) catch _ { panic("a box's opening can't be built") }
}
