// The browser's storage. Each box has keys of its own, so that tabs can't undo each other's boxes.
import json { Json }
import storage
import ./levels
import ./older_saves { Older, older_slots }
import ./progress { Progress }
import ./saved_box { SavedBox, SavedTrack }
import ./track { Track }

// `on.news` runs when another tab has changed a track, or a box's help.
pub helper store(on.news) {
  live older = older_slots(on.news: on.news())
  live open_box = storage.slot("mountain-railway/open-box", "")

  // Slots can't be made in a loop or kept in a list, so the boxes are a chain, held by its end.
  live box_1 = box_slots(levels.all[0].id, none, on.news: on.news())
  live box_2 = box_slots(levels.all[1].id, @box_1, on.news: on.news())
  live box_3 = box_slots(levels.all[2].id, @box_2, on.news: on.news())
  live box_4 = box_slots(levels.all[3].id, @box_3, on.news: on.news())
  live box_5 = box_slots(levels.all[4].id, @box_4, on.news: on.news())
  live box_6 = box_slots(levels.all[5].id, @box_5, on.news: on.news())
  live boxes = box_slots(levels.all[6].id, @box_6, on.news: on.news())

  pub live progress = progress_in(@open_box.found, @boxes.all(), @older.value)

  pub fn read_again() {
    @older.read_again()
    @open_box.read_again()
    @boxes.read_again()
  }

  // Makes the change to the newest progress, and writes just the parts that it changed.
  pub fn change(make_change: fn(edit Progress)) {
    read_again()
    was = copy @progress
    var now = copy was
    make_change(edit now)
    update(@open_box, now.open_box)
    @boxes.change(saved => {
      saved.updated(was.of(saved.box), now.of(saved.box), @older.value.of(saved.box))
    })
  }

  pub fn award_star(track: Track) {
    var now = copy @progress
    now.award_star(track)
    @boxes.change(saved => SavedBox { ..saved, has_star: now.of(saved.box).has_star })
  }
}

pub fn progress_in(open_box: Text?, boxes: [SavedBox], older: Older) -> Progress {
  // A box is read from its own parts, whatever the other boxes' hold.
  claim every saved in boxes {
    if every other in boxes { other.box != saved.box or other == saved } {
      result.of(saved.box) == older.added_to(saved)
    }
  }

  by_id = Map.of(boxes, saved => (saved.box, older.added_to(saved)))
  Progress(open_box else older.save.open_box, by_id)
}

// One box's keys. Each `pub fn` deals with all the earlier boxes, and then with this one.
helper box_slots(box: Str, earlier: box_slots?, on.news) {
  live track =
    storage.slot<SavedTrack?>("mountain-railway/{box}/line", none, on.outside_change: on.news())

  live help = storage.slot("mountain-railway/{box}/help", false, on.outside_change: on.news())
  live tick = storage.slot("mountain-railway/{box}/tick", false)
  live star = storage.slot("mountain-railway/{box}/star", false)

  live value = SavedBox {
    box,
    track: @track.value,
    has_had_help: @help.value,
    has_tick: @tick.value,
    has_star: @star.value,
  }

  pub fn all() -> List<SavedBox> {
    if earlier is some(boxes) { boxes.all() + [@value] } else { [@value] }
  }

  pub fn read_again() {
    if earlier is some(boxes) { boxes.read_again() }
    @track.read_again()
    @help.read_again()
    @tick.read_again()
    @star.read_again()
  }

  pub fn change(changed: fn(SavedBox) -> SavedBox) {
    if earlier is some(boxes) { boxes.change(changed) }
    now = changed(@value)

    // A track that couldn't be saved waits for play in its own box, since another tab may have
    // saved a newer one. And Start over puts the opening in place before it clears the help.
    if now.track != @track.value or now.has_had_help != @help.value {
      update(@track, now.track)
      update(@help, now.has_had_help)
    }

    update(@tick, now.has_tick)
    update(@star, now.has_star)
  }
}

// A value that couldn't be saved is tried again.
fn update<T: Json + Copy + Owned + Equal>(slot: storage.slot<T>, value: T) {
  if value != slot.value or slot.has_failed { slot.set(value) }
}
