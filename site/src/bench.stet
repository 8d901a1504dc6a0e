// The track on the table, together with all that refers to it. Another track takes a new Bench, so
// nothing is left over from the one before, but for the lid and having been helped.
import ./answers { answers_to }
import ./change { Change }
import ./hint { Hint, advise, is_true_of }
import ./pieces { Piece }
import ./repair { Repair, are_the_best, mends, suggest }
import ./track { Fault, Track, is_railway }

// Where the next piece from the box goes.
pub type Cursor = at_end | instead_of(Size) | before(Size)

pub fn Cursor.selected(self) -> Size? {
  match self {
    :at_end => none
    :instead_of(at) | :before(at) => at
  }
}

pub data Refusal { change: Change, fault: Fault }

pub type Bench {
  pub readonly track: Track,
  pub readonly cursor: Cursor = :at_end,
  // The latest change, if it couldn't be made.
  pub readonly refusal: Refusal? = none,
  // What the search found, or none if the player hasn't asked.
  pub readonly repairs: List<Repair>? = none,
  pub readonly repair_index: Size = 0,
  pub readonly hint: Hint? = none,
  shows_next_piece: Bool = false,
  is_peeking: Bool = false,
  pub readonly is_helped: Bool,
}
  // The repairs on offer are the best ones for this track, in this box.
  claim if @repairs is some(found) { are_the_best(found, @track) }
  // If there are any, one of them is showing.
  claim if @repairs is some(found) { found.is_empty() or @repair_index < found.size }
  // A hint is true of this track, in this box, and never shows beside repairs.
  claim if @hint is some(hint) {
    answers_to(@track.level) returns _ and is_true_of(hint, @track, answers_to(@track.level))
  }
  claim @hint is none or @repairs is none
  // Only a piece that's on the table can be picked.
  claim if @cursor.selected() is some(at) { at < @track.pieces.size }
  // No help shows without counting, and it's never forgotten.
  claim @is_helped
    or (@hint is none and (@repairs?.size else 0) == 0 and (not @is_peeking or is_railway(@track)))
  claim every method {
    if old @is_helped { @is_helped }
  }
  claim every method { identical(@track, old @track) }

pub fn Bench.new(take track: Track, is_helped: Bool) -> Bench {
  claim identical(result.track, track) and result.is_helped == is_helped
  claim result.cursor == :at_end and result.refusal is none and result.repairs is none
  claim not result.shows_help()

  Bench { track, is_helped }
}

// The lid isn't drawn over a finished railway, so it can come into view when that's changed.
pub fn Bench.followed_by(self, take track: Track) -> Bench {
  claim identical(result.track, track) and result.is_helped == (@is_helped or result.shows_lid())
  claim result.cursor == :at_end and result.refusal is none and result.repairs is none
  claim result.hint is none

  is_helped = @is_helped or (@is_peeking and not track.is_finished())
  Bench { track, is_peeking: @is_peeking, is_helped }
}

pub fn Bench.shows_lid(self) -> Bool { @is_peeking and not @track.is_finished() }

pub fn Bench.shows_help(self) -> Bool {
  @hint is not none or @shown_repair() is not none or @shows_lid()
}

pub fn Bench.count_as_helped(edit self) { @is_helped = true }

pub fn Bench.toggle_lid(edit self) {
  claim @is_helped == (old @is_helped or @shows_lid())

  if not @track.is_finished() { @is_helped = true }
  @is_peeking = not @is_peeking
}

pub fn Bench.shown_repair(self) -> Repair? {
  claim if result is some(repair) { mends(repair, @track) }
  claim (result is not none) == (@repairs is some(found) and not found.is_empty())

  (try @repairs).get(@repair_index)
}

pub fn Bench.move_cursor(edit self, to: Cursor) {
  require if to.selected() is some(at) { at < @track.pieces.size }

  @cursor = to
  @refusal = none
}

pub fn Bench.refuse(edit self, refusal: Refusal) { @refusal = refusal }

pub fn Bench.find_repairs(edit self) {
  claim @repairs is some(found) and found.size <= 3

  // A search that finds nothing isn't help.
  claim @is_helped == (old @is_helped or @shown_repair() is not none)

  repairs = suggest(@track)
  is_helped = @is_helped or not repairs.is_empty()
  self = Bench { track: @track, repairs, is_peeking: @is_peeking, is_helped }
}

pub fn Bench.show_next_repair(edit self) {
  count = @repairs?.size else 0
  if count > 0 { @repair_index = (@repair_index + 1) % count }
}

pub fn Bench.dismiss_repairs(edit self) { @repairs = none }

pub fn Bench.get_hint(edit self) {
  claim if @track.is_finished() {
    identical(self, old self)
  } else {
    @hint is not none and @hinted_piece() is none
  }

  if @track.is_finished() { return }
  advice = advise(@track, answers_to(@track.level))
  self = Bench { track: @track, hint: advice, is_peeking: @is_peeking, is_helped: true }
}

pub fn Bench.show_next_piece(edit self) { @shows_next_piece = true }
pub fn Bench.dismiss_hint(edit self) { @hint = none }

// The piece to lay next, once the player has asked to see it.
pub fn Bench.hinted_piece(self) -> Piece? {
  if @shows_next_piece and @hint is some(:go_on(_, next)) { next } else { none }
}
