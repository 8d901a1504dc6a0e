// Why looking up shifts finds just the swaps that close a track.
part of search

// How a swap moves all of the track that's beyond it.
spec fn shift(pieces: [Piece], swap: Swap) -> Motion {
  require swap.end() <= pieces.size

  before = travel(pieces[..swap.position()])
  new_end = if swap.new_piece() is some(piece) {
    before.then(motion_of(piece.move()))
  } else {
    before
  }

  new_end.then(travel(pieces[..swap.end()]).undone())
}

spec fn is_trial_on(pieces: [Piece], trial: Trial) -> Bool {
  trial.swap.fits(pieces) and motion_of(trial.shift) == shift(pieces, trial.swap)
}

// Whether one of the first `count` trials is of this swap.
spec fn is_among(trials: [Trial], count: Int, swap: Swap) -> Bool {
  any i, trial in trials { i < count and trial.swap == swap }
}

spec fn are_all_trials(pieces: [Piece], trials: [Trial]) -> Bool {
  (every trial in trials { is_trial_on(pieces, trial) })
    and (every swap: Swap { not swap.fits(pieces) or is_among(trials, trials.size, swap) })
    and every j in 0..trials.size {
      every i in 0..j { trials[i].swap.end() <= trials[j].swap.end() }
    }
}

spec fn is_filed(index: Map<Pose, List<Trial>>, end: Pose, trial: Trial) -> Bool {
  index.get(end) is some(group) and group.has(trial)
}

// Each trial is filed under the one loose end that its shift would take to the start.
spec fn is_index_of(trials: [Trial], index: Map<Pose, List<Trial>>) -> Bool {
  every end: Pose {
    every trial: Trial {
      is_filed(index, end, trial)
        == (trials.has(trial) and motion_of(end) == motion_of(trial.shift).undone())
    }
  }
}

spec fn is_looked_up(search: Search, later: [Swap], end: Pose, swaps: [Swap]) -> Bool {
  swaps.size > 0
    and swaps[1..] == later
    and (later.is_empty() or swaps[0].end() <= later[0].position())
    and search.by_end_mended.get(end) is some(group)
    and any trial in group { trial.swap == swaps[0] }
}

proof fn lookup_is_exact(search: Search, later: [Swap], end: Pose, swaps: [Swap]) {
  require later.size <= 2 and are_in_order(search.pieces, later)
  require motion_of(end) == travel(after_swaps(search.pieces, later))
  claim (would_close(search.pieces, swaps) and swaps[1..] == later)
    == is_looked_up(search, later, end, swaps)

  if swaps.is_empty() or swaps[1..] != later { return }
  if later.size > 0 and swaps[0].end() > later[0].position() { return }
  prove swaps == [swaps[0]] + later
  if search.by_end_mended.get(end) is some(group) {
    prove every trial in group { is_filed(search.by_end_mended, end, trial) }
  }

  if search.trials.first_where(it => it.swap == swaps[0]) is some(trial) {
    shifts_the_end(search.pieces, swaps[0], later)
    motion.only_one_way_back(motion_of(trial.shift), motion_of(end))
    prove would_close(search.pieces, swaps) == is_filed(search.by_end_mended, end, trial)
  }
}

// A swap shifts the loose end in the same way, whatever has been done further along.
proof fn shifts_the_end(pieces: [Piece], swap: Swap, later: [Swap]) {
  require swap.fits(pieces) and are_in_order(pieces, later)
  require later.is_empty() or swap.end() <= later[0].position()
  claim are_in_order(pieces, [swap] + later)
  claim travel(after_swaps(pieces, [swap] + later))
    == shift(pieces, swap).then(travel(after_swaps(pieces, later)))

  row = after_swaps(pieces, later)
  beginning_stays(pieces, later, swap.end())
  one_swap_shifts_the_end(row, swap)
}

proof fn one_swap_shifts_the_end(pieces: [Piece], swap: Swap) {
  require swap.end() <= pieces.size
  claim travel(after_swap(pieces, swap)) == shift(pieces, swap).then(travel(pieces))

  (old_head, tail) = (pieces[..swap.end()], pieces[swap.end()..])
  new_head = after_swap(old_head, swap)
  prove after_swap(pieces, swap) == new_head + tail
  prove shift(pieces, swap) == travel(new_head).then(travel(old_head).undone())
  travel_adds_up(old_head, tail)
  travel_adds_up(new_head, tail)
  motion.regroups(travel(new_head), travel(old_head).undone(), travel(pieces))
  motion.cancels(travel(old_head), travel(tail))
}

proof fn beginning_stays(pieces: [Piece], swaps: [Swap], count: Int) {
  require are_in_order(pieces, swaps) and 0 <= count <= pieces.size
  require swaps.is_empty() or count <= swaps[0].position()

  spec row = after_swaps(pieces, swaps)
  claim count <= row.size and row[..count] == pieces[..count]

  if swaps.size > 0 { beginning_stays(pieces, swaps[1..], count) }
}

proof fn travel_adds_up(head: [Piece], tail: [Piece]) {
  claim travel(head + tail) == travel(head).then(travel(tail))

  if tail.last() is some(last) {
    rest = tail[..tail.size - 1]
    travel_adds_up(head, rest)
    motion.regroups(travel(head), travel(rest), motion_of(last.move()))
  }
}

proof fn joints_follow_the_row(track: Track, at: Int) {
  require 0 <= at <= track.pieces.size
  claim at == 0 or motion_of(track.laid[at - 1].to) == travel(track.pieces[..at])

  if at > 0 { joints_follow_the_row(track, at - 1) }
}
