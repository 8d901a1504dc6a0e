// Finds every set of up to three swaps that would bring a track's loose end to its start.
//
// A swap shifts all of the track beyond it as one rigid body, and several swaps shift the end by
// each of their shifts in turn. So there's no need to try the millions of triples. For each pair
// of later swaps, we look up the earlier swaps whose shift would take the end the rest of the way.
import ./motion { Motion, motion_of }
import ./pieces { Piece, travel }
import ./pose { Pose, start }
import ./swap { Swap, after_swap, after_swaps, are_in_order, possible_swaps }
import ./track { Track }

part proofs/search

type Trial { swap: Swap, shift: Pose }

// What the search works out once for a track.
type Search {
  pieces: ProofOnly<List<Piece>>,
  end: Pose,
  trials: List<Trial>,
  by_end_mended: Map<Pose, List<Trial>>,
}
  claim motion_of(@end) == travel(@pieces)
  claim are_all_trials(@pieces, @trials)
  claim is_index_of(@trials, @by_end_mended)

pub spec fn would_close(pieces: [Piece], swaps: [Swap]) -> Bool {
  1 <= swaps.size <= 3
    and are_in_order(pieces, swaps)
    and travel(after_swaps(pieces, swaps)) == Motion {}
}

pub fn closing_swaps(track: Track) -> List<List<Swap>> {
  claim every swaps: List<Swap> { result.has(swaps) == would_close(track.pieces, swaps) }

  search = Search(track)
  var found = List<List<Swap>>()
  search.complete([], search.end, edit found)
  for done, last in search.trials {
    invariant every swaps: List<Swap> {
      found.has(swaps)
        == (would_close(track.pieces, swaps)
          and (swaps.size == 1 or is_among(search.trials, done, swaps[swaps.size - 1])))
    }

    found.append(search.leading_up_to(last))
  }

  found
}

fn Search.new(track: Track) -> Search {
  claim result.pieces == track.pieces

  trials = trials_on(track)
  Search { pieces: proof_only(track.pieces), end: track.end, trials, by_end_mended: index(trials) }
}

fn trials_on(track: Track) -> List<Trial> {
  claim are_all_trials(track.pieces, result)

  possible_swaps(track.pieces).map(swap => Trial { swap, shift: shift_of(swap, track) })
}

fn index(trials: [Trial]) -> Map<Pose, List<Trial>> {
  claim is_index_of(trials, result)

  trials.group_by(trial => trial.shift.undone())
}

// The ways to close the track with one or two swaps before this one.
fn Search.leading_up_to(self, last: Trial) -> List<List<Swap>> {
  proved require is_trial_on(@pieces, last)
  claim every swaps: List<Swap> {
    result.has(swaps)
      == (would_close(@pieces, swaps) and swaps.size > 1 and swaps[swaps.size - 1] == last.swap)
  }

  end = last.shift.then(@end)
  proof shifts_the_end(@pieces, last.swap, [])
  var found = List<List<Swap>>()
  @complete([last.swap], end, edit found)
  for done, middle in @trials {
    invariant every swaps: List<Swap> {
      found.has(swaps)
        == (would_close(@pieces, swaps)
          and swaps.size > 1
          and swaps[swaps.size - 1] == last.swap
          and (swaps.size == 2 or is_among(@trials, done, swaps[1])))
    }

    if not can_precede(middle.swap, last.swap) { break }
    proof shifts_the_end(@pieces, middle.swap, [last.swap])
    @complete([middle.swap, last.swap], middle.shift.then(end), edit found)
  }

  found
}

// The `later` swaps leave the track's end at `end`. This adds each way to close it with one more.
fn Search.complete(self, later: [Swap], end: Pose, edit found: List<List<Swap>>) {
  proved require later.size <= 2 and are_in_order(@pieces, later)
  proved require motion_of(end) == travel(after_swaps(@pieces, later))
  claim every swaps: List<Swap> {
    found.has(swaps)
      == ((old found).has(swaps) or (would_close(@pieces, swaps) and swaps[1..] == later))
  }

  prove every swaps: List<Swap> {
    (would_close(@pieces, swaps) and swaps[1..] == later) == is_looked_up(self, later, end, swaps)
  } by {
    lookup_is_exact(self, later, end, swaps)
  }

  firsts = @by_end_mended.get(end) else return
  fitting = firsts.filter(first => later.is_empty() or can_precede(first.swap, later[0]))
  found.append(fitting.map(first => [first.swap] + later))
}

fn shift_of(swap: Swap, track: Track) -> Pose {
  proved require swap.fits(track.pieces)
  claim motion_of(result) == shift(track.pieces, swap)

  before = joint(track, swap.position())
  old_end = if swap is :insert(_, _) { before } else { joint(track, swap.position() + 1) }
  new_end = if swap.new_piece() is some(piece) { before.then(piece.move()) } else { before }
  new_end.then(old_end.undone())
}

fn joint(track: Track, at: Int) -> Pose {
  require 0 <= at <= track.pieces.size
  claim motion_of(result) == travel(track.pieces[..at])

  proof joints_follow_the_row(track, at)
  if at == 0 { start } else { track.laid[at - 1].to }
}

// Several pieces can go in at one joint, but a piece can be exchanged or removed only once.
fn can_precede(a: Swap, b: Swap) -> Bool {
  claim result == (a.end() <= b.position())

  a.position() < b.position() or (a.position() == b.position() and a is :insert(_, _))
}
