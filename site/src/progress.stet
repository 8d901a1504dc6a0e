// What the player has done in every box. saves.stet keeps it from one visit to the next.
import ./level { Level }
import ./levels
import ./pieces { parse, spell }
import ./track { Track, build, is_railway }

pub data BoxProgress {
  // The box's track, or none if it has never been played.
  letters: Text? = none,
  is_helped: Bool = false,
  has_tick: Bool = false,
  has_star: Bool = false,
}

// Boxes are named by their levels' ids.
pub type Progress { pub readonly open_box: Text, boxes: Map<Text, BoxProgress> }
  // A tick or a star is kept for good.
  claim every method {
    every id: Text { keeps_awards((old self).of(id), @of(id)) }
  }

spec fn keeps_awards(was: BoxProgress, now: BoxProgress) -> Bool {
  (now.has_tick or not was.has_tick) and (now.has_star or not was.has_star)
}

pub fn Progress.new(open_box: Str, take boxes: Map<Text, BoxProgress>) -> Progress {
  Progress { open_box, boxes }
}

pub fn Progress.of(self, box: Str) -> BoxProgress { @boxes.get(box) else BoxProgress {} }

spec fn differ_only_in(box: Str, a: Progress, b: Progress) -> Bool {
  every id: Text { id == box or a.of(id) == b.of(id) }
}

pub fn Progress.open(edit self, level: Level) {
  claim @open_box == level.id and identical(@boxes, old @boxes)

  @open_box = level.id
}

pub fn Progress.record(edit self, track: Track, had_help: Bool) {
  spec box = track.level.id
  spec was = (old self).of(box)

  // The track is filed under its own box, and no other box is touched.
  claim @open_box == box and @of(box).letters == spell(track.pieces)
  claim differ_only_in(box, self, old self)

  // A box earns its tick just by being finished. Its star is left to `award_star`.
  claim @of(box).has_tick == (was.has_tick or track.is_finished())
  claim @of(box).has_star == was.has_star

  // Help that any tab has had still counts, and saving a track isn't help in itself.
  claim @of(box).is_helped == (was.is_helped or had_help)

  @open(track.level)
  edit played = @boxes.get_or_insert(track.level.id, BoxProgress {})
  played.letters = spell(track.pieces)
  if had_help { played.is_helped = true }
  if track.is_finished() { played.has_tick = true }
}

pub fn Progress.record_help(edit self, box: Str) {
  claim @of(box) == BoxProgress { ..(old self).of(box), is_helped: true }
  claim differ_only_in(box, self, old self) and @open_box == old @open_box

  @boxes.get_or_insert(box, BoxProgress {}).is_helped = true
}

pub fn Progress.award_star(edit self, track: Track) {
  spec box = track.level.id
  spec was = (old self).of(box)
  spec has_star = was.has_star or (is_railway(track) and not was.is_helped)
  claim @of(box) == BoxProgress { ..was, has_star }
  claim differ_only_in(box, self, old self)

  edit played = @boxes.get_or_insert(track.level.id, BoxProgress {})
  if track.is_finished() and not played.is_helped { played.has_star = true }
}

pub fn Progress.start_over(edit self, level: Level) {
  // Nothing that was built with help is left in the box, and no other box is touched.
  claim @of(level.id).letters == spell(level.opening) and not @of(level.id).is_helped
  claim differ_only_in(level.id, self, old self)
  claim @of(level.id).has_star == (old self).of(level.id).has_star

  @record(opening(level), false)
  @boxes[level.id].is_helped = false
}

pub fn Progress.open_level(self) -> Level {
  levels.all.first_where(level => level.id == @open_box) else levels.all[0]
}

// Saved letters may have been edited by hand, so they're held to the rules like any others.
pub fn Progress.track_for(self, level: Level) -> Track {
  claim identical(result.level, level)

  // A saved track that keeps the rules is never thrown away.
  claim every saved: Track {
    if identical(saved.level, level)
        and @of(level.id).letters is some(text)
        and parse(text) == saved.pieces {
      result.pieces == saved.pieces
    }
  }

  // One that breaks a rule keeps every piece that it can.
  claim every kept: Track {
    if identical(kept.level, level)
        and @of(level.id).letters is some(text)
        and parse(text) is some(saved)
        and saved.starts_with(kept.pieces) {
      saved.starts_with(result.pieces) and result.pieces.size >= kept.pieces.size
    }
  }

  letters = @of(level.id).letters else return opening(level)
  pieces = parse(letters) else return opening(level)
  for size in reverse 0..=min(pieces.size, level.stock.total()) {
    invariant every kept: Track {
      if identical(kept.level, level) and pieces.starts_with(kept.pieces) {
        kept.pieces.size <= size
      }
    }

    return build(level, pieces[..size]) catch _ { continue }
  }

  panic("an empty track can't be built")
}

pub fn opening(level: Level) -> Track {
  build(level, level.opening) catch _ { panic("a box's opening can't be built") }
}
