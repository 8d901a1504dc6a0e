// What's saved for one box. A browser has no lock on its storage, so when two tabs write a key at
// once, one write is lost. Each part here has a key of its own, and only a changed part is written.
import json { Json }
import ./progress { Progress }

// A box's track, if it has been played, and whether it's helped.
pub data Entry { letters: Text?, is_helped: Bool }

pub Entry is Json

// A track's help is saved with it, so that the two stay together whichever tab's write is kept.
// `replaces` is what an older page had saved for the box at the time.
pub data Line { letters: Text, had_help: Bool, replaces: Entry }

pub Line is Json

pub data SavedBox {
  box: Text,
  line: Line? = none,
  // This is apart from the line, so that another tab's track can't make the box forget a hint.
  has_had_help: Bool = false,
  has_tick: Bool = false,
  has_star: Bool = false,
}

fn entry_in(progress: Progress, box: Str) -> Entry {
  Entry { letters: progress.tracks.get(box), is_helped: progress.is_helped(box) }
}

// A tab that still has an older page open goes on saving in its own way. If it has changed this box
// since the line was saved, its track is the newer one.
fn SavedBox.entry(self, older: Entry) -> Entry {
  // Whichever tabs wrote the parts, help that's in either of them counts.
  claim if @has_had_help or @line?.had_help == true { result.is_helped }

  // An older save keeps its track and its help until the box is played again.
  claim if @line is none and not @has_had_help { result == older }

  line = @line else return Entry { ..older, is_helped: older.is_helped or @has_had_help }
  is_outdated = older.letters is not none and older.letters != line.replaces.letters
  has_older_help = older.is_helped and older != line.replaces
  Entry {
    letters: if is_outdated { older.letters } else { line.letters },
    is_helped: @has_had_help or line.had_help or has_older_help,
  }
}

// Brings this box up to date in what an older page saved.
pub fn SavedBox.lay_over(self, edit progress: Progress) {
  claim entry_in(progress, @box) == @entry(entry_in(old progress, @box))
  claim every id: Text {
    id == @box or entry_in(progress, id) == entry_in(old progress, id)
  }

  claim every id: Text {
    progress.finished.has(id) == ((old progress).finished.has(id) or (id == @box and @has_tick))
  }

  entry = @entry(entry_in(progress, @box))
  if entry.letters is some(letters) { progress.tracks[@box] = letters }
  progress.helped[@box] = entry.is_helped
  if @has_tick { progress.finished.push_unique(@box) }
}

// Takes this box's share of the progress.
pub fn SavedBox.keep(edit self, progress: Progress, older: Progress) {
  spec now = entry_in(progress, old @box)
  spec was = (old self).entry(entry_in(older, old @box))

  // It reads back as it is now. Nothing ever takes a box's track away.
  claim if now.letters is not none { @entry(entry_in(older, @box)) == now }
  claim if now.is_helped { @entry(entry_in(older, @box)).is_helped }
  claim @has_tick == (old @has_tick or progress.finished.has(@box))
  claim @box == old @box and @has_star == old @has_star

  // A change to another box writes neither this one's track nor its help.
  claim if now == was { @line == old @line and @has_had_help == old @has_had_help }

  // Getting help doesn't write the track, and a track is never written without its help.
  claim if now.letters == was.letters and now.is_helped { @line == old @line }
  claim @line == old @line or @line?.had_help == now.is_helped

  if progress.finished.has(@box) { @has_tick = true }
  (entry, replaces) = (entry_in(progress, @box), entry_in(older, @box))
  before = @entry(replaces)
  if entry == before { return }
  if entry.letters is some(letters) and (letters != before.letters or not entry.is_helped) {
    @line = Line { letters, had_help: entry.is_helped, replaces }
  }

  @has_had_help = entry.is_helped
}
