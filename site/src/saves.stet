// The browser's storage. Each box has keys of its own, so that tabs can't undo each other's boxes.
import json { Json }
import storage
import ./levels
import ./progress { Progress }
import ./saved_box { Line, SavedBox }
import ./stars { Stars }
import ./track { Track }

// `on.news` runs when another tab has changed a track, or a box's help.
pub helper store(on.news) {
  // Older pages saved every box under these two keys, which are only read now.
  live older = storage.slot("mountain-railway", Progress {}, on.outside_change: on.news())
  live older_stars = storage.slot("mountain-railway-stars", Stars())

  live open_box = storage.slot("mountain-railway/open-box", "")

  // A slot can't be made in a loop or kept in a list, so a new box needs a line in each list here.
  live box_1 = box_slots(levels.all[0].id, on.news: on.news())
  live box_2 = box_slots(levels.all[1].id, on.news: on.news())
  live box_3 = box_slots(levels.all[2].id, on.news: on.news())
  live box_4 = box_slots(levels.all[3].id, on.news: on.news())
  live box_5 = box_slots(levels.all[4].id, on.news: on.news())
  live box_6 = box_slots(levels.all[5].id, on.news: on.news())
  live box_7 = box_slots(levels.all[6].id, on.news: on.news())

  live boxes: List<SavedBox> = [
    @box_1.value,
    @box_2.value,
    @box_3.value,
    @box_4.value,
    @box_5.value,
    @box_6.value,
    @box_7.value,
  ]

  pub live progress = saved_progress()
  pub live stars = @older_stars.value.and_saved(@boxes.filter(it => it.has_star).map(it => it.box))

  fn saved_progress() -> Progress {
    var all = copy @older.value
    if @open_box.found is some(box) { all.open_box = box }
    for box in @boxes { box.lay_over(edit all) }
    all
  }

  pub fn read_again() {
    @older.read_again()
    @open_box.read_again()
    @box_1.read_again()
    @box_2.read_again()
    @box_3.read_again()
    @box_4.read_again()
    @box_5.read_again()
    @box_6.read_again()
    @box_7.read_again()
  }

  fn change_boxes(make_change: fn(edit SavedBox)) {
    @box_1.change(make_change)
    @box_2.change(make_change)
    @box_3.change(make_change)
    @box_4.change(make_change)
    @box_5.change(make_change)
    @box_6.change(make_change)
    @box_7.change(make_change)
  }

  // Makes the change to the newest progress, and writes just the parts that it changed.
  pub fn change(make_change: fn(edit Progress)) {
    read_again()
    var now = copy @progress
    make_change(edit now)
    update(@open_box, now.open_box)
    change_boxes((edit saved) => saved.keep(now, @older.value))
  }

  pub fn award_star(track: Track) {
    var earned = copy @stars
    earned.award(track, @progress)
    change_boxes((edit saved) => if earned.has(saved.box) { saved.has_star = true })
  }
}

helper box_slots(box: Str, on.news) {
  live line = storage.slot<Line?>("mountain-railway/{box}/line", none, on.outside_change: on.news())
  live help = storage.slot("mountain-railway/{box}/help", false, on.outside_change: on.news())
  live tick = storage.slot("mountain-railway/{box}/tick", false)
  live star = storage.slot("mountain-railway/{box}/star", false)

  pub live value = SavedBox {
    box,
    line: @line.value,
    has_had_help: @help.value,
    has_tick: @tick.value,
    has_star: @star.value,
  }

  pub fn read_again() {
    @line.read_again()
    @help.read_again()
    @tick.read_again()
    @star.read_again()
  }

  pub fn change(make_change: fn(edit SavedBox)) {
    var now = copy @value
    make_change(edit now)

    // A track that couldn't be saved waits for play in its own box, since another tab may have
    // saved a newer one. And Start over puts the opening in place before it clears the help.
    if now.line != @line.value or now.has_had_help != @help.value {
      update(@line, now.line)
      update(@help, now.has_had_help)
    }

    update(@tick, now.has_tick)
    update(@star, now.has_star)
  }
}

// A value that couldn't be saved is tried again.
fn update<T: Json + Copy + Owned + Equal>(slot: storage.slot<T>, value: T) {
  if value != slot.value or slot.has_failed { slot.set(value) }
}
