// The boxes that have been finished without help.
import json { Json }
import ./progress { Progress }
import ./track { Track, is_railway }

pub type Stars { boxes: List<Text> = [] }
  // A star is kept for good.
  claim every method {
    every id in old @boxes { @boxes.has(id) }
  }

pub Stars is Json

pub fn Stars.new() -> Stars { Stars {} }
pub fn Stars.has(self, box: Str) -> Bool { @boxes.has(box) }

// Adds the stars that are saved with their boxes.
pub fn Stars.and_saved(self, starred: [Text]) -> Stars {
  claim every id: Text { result.has(id) == (@has(id) or starred.has(id)) }

  Stars { boxes: @boxes + starred }
}

pub fn Stars.award(edit self, track: Track, progress: Progress) {
  claim every id: Text {
    @boxes.has(id)
      == ((old @boxes).has(id)
        or (id == track.level.id and is_railway(track) and not progress.is_helped(id)))
  }

  if track.is_finished() and not progress.is_helped(track.level.id) {
    @boxes.push_unique(track.level.id)
  }
}
