// Suggests repairs. The search only proposes swaps, and each proposal is built before it's offered.
import ./level { passes }
import ./pieces { Kind, Piece }
import ./search { would_close }
import ./swap { Swap, after_swaps, are_in_order, swapped }
import ./track { Track, is_circuit, is_railway }

const most_suggestions = 3

pub type Repair { pub readonly swaps: List<Swap>, pub readonly mended: Track }
  claim 1 <= @swaps.size <= 3 and is_circuit(@mended)

// Returns the repairs that get nearest to finishing, and of those the ones with the fewest swaps.
pub fn suggest(broken: Track) -> List<Repair> {
  claim result.size <= 3 and are_the_best(result, broken)

  found = all_repairs(broken)
  best = found.map(rank).min() else return []
  if broken.is_closed() and best.0 >= shortfall(broken) { return [] }
  found.filter(repair => rank(repair) == best).first_items(most_suggestions)
}

pub fn a_repair_finishes(broken: Track) -> Bool {
  require not broken.is_finished()
  claim result == has_finishing_repair(broken)

  prove every it: Track {
    left_undone(it) >= 0 and is_railway(it) == (is_circuit(it) and left_undone(it) == 0)
  } by {
    finished_leaves_nothing_undone(it)
  }

  suggest(broken).any(repair => repair.mended.is_finished())
}

pub spec fn has_finishing_repair(broken: Track) -> Bool {
  any repair: Repair { mends(repair, broken) and is_railway(repair.mended) }
}

// Each repair that's offered helps. If any repair at all would help, then some are offered, and
// it's no better than they are.
pub spec fn are_the_best(offered: [Repair], broken: Track) -> Bool {
  (every repair in offered { mends(repair, broken) and helps(repair, broken) })
    and every other: Repair {
      if mends(other, broken) and helps(other, broken) {
        not offered.is_empty() and every repair in offered { not is_better(other, repair) }
      }
    }
}

// Making the repair's swaps gives a closed track, from no more pieces than this box has.
pub spec fn mends(repair: Repair, broken: Track) -> Bool {
  pieces = repair.mended.pieces
  are_in_order(broken.pieces, repair.swaps)
    and pieces == after_swaps(broken.pieces, repair.swaps)
    and identical(repair.mended.level, broken.level)
    and every kind: Kind {
      pieces.count(piece => piece.kind == kind) <= broken.level.stock.count(kind)
    }
}

spec fn helps(repair: Repair, broken: Track) -> Bool {
  not is_circuit(broken) or left_undone(repair.mended) < left_undone(broken)
}

spec fn is_better(a: Repair, b: Repair) -> Bool {
  left_undone(a.mended) < left_undone(b.mended)
    or (left_undone(a.mended) == left_undone(b.mended) and a.swaps.size < b.swaps.size)
}

spec fn left_undone(track: Track) -> Int {
  stock = track.level.stock
  unused = stock.curves + stock.straights + stock.shorts + stock.ramps - track.pieces.size
  unused + track.level.stations.count(station => not track.laid.any(it => passes(it, station)))
}

proof fn finished_leaves_nothing_undone(track: Track) {
  claim left_undone(track) >= 0
  claim is_railway(track) == (is_circuit(track) and left_undone(track) == 0)

  prove track.pieces.size
    == track.pieces.count(piece => piece.kind == :curve)
      + track.pieces.count(piece => piece.kind == :straight)
      + track.pieces.count(piece => piece.kind == :short)
      + track.pieces.count(piece => piece.kind == :ramp)
}

fn all_repairs(broken: Track) -> List<Repair> {
  claim every repair in result { mends(repair, broken) }
  claim every other: Repair {
    not mends(other, broken) or any repair in result { stands_in_for(repair, other) }
  }

  // Any repair's swaps are among those that the search finds.
  prove every other: Repair {
    not mends(other, broken) or would_close(broken.pieces, other.swaps)
  }

  proposed = proposals(broken)
  var found = List<Repair>()
  for done, swaps in proposed {
    invariant every other: Repair {
      if mends(other, broken) and has_as_short(proposed[..done], broken.pieces, other.swaps) {
        any repair in found { stands_in_for(repair, other) }
      }
    }

    if try_swaps(broken, swaps) is some(repair) { found.push(repair) }
  }

  found
}

spec fn stands_in_for(repair: Repair, other: Repair) -> Bool {
  repair.mended.pieces == other.mended.pieces
    and left_undone(repair.mended) == left_undone(other.mended)
    and repair.swaps.size <= other.swaps.size
}

// Different swaps often come to the same track, as when any of four curves is taken out. Building
// is the slow part, so this keeps only the shortest way to each.
fn proposals(broken: Track) -> List<List<Swap>> {
  spec row = broken.pieces
  claim every swaps in result { would_close(row, swaps) }
  claim every swaps: List<Swap> {
    not would_close(row, swaps) or has_as_short(result, row, swaps)
  }

  var seen = Set<List<Piece>>(), kept = List<List<Swap>>()
  shortest_first = search.closing_swaps(broken).sorted_by(swaps => swaps.size)
  for done, swaps in shortest_first {
    invariant every it in kept {
      every later in shortest_first[done..] { it.size <= later.size }
    }

    invariant every pieces in seen {
      any it in kept { after_swaps(row, it) == pieces }
    }

    invariant every earlier in shortest_first[..done] { has_as_short(kept, row, earlier) }

    if seen.add(swapped(broken.pieces, swaps)) { kept.push(swaps) }
  }

  kept
}

spec fn has_as_short(ways: [List<Swap>], row: [Piece], swaps: [Swap]) -> Bool {
  any way in ways {
    after_swaps(row, way) == after_swaps(row, swaps) and way.size <= swaps.size
  }
}

fn try_swaps(broken: Track, swaps: [Swap]) -> Repair? {
  proved require would_close(broken.pieces, swaps)
  claim if result is some(repair) { mends(repair, broken) and repair.swaps == swaps }
  claim every other: Repair {
    if mends(other, broken)
        and other.mended.pieces == after_swaps(broken.pieces, swaps)
        and swaps.size <= other.swaps.size {
      result is some(repair) and stands_in_for(repair, other)
    }
  }

  mended = track.build(broken.level, swapped(broken.pieces, swaps)) catch _ { return none }
  if 1 <= swaps.size <= 3 and mended.is_closed() { Repair { swaps, mended } } else { none }
}

fn rank(repair: Repair) -> (Int, Int) { (shortfall(repair.mended), repair.swaps.size) }

// How much a circuit leaves undone.
fn shortfall(circuit: Track) -> Int {
  claim result == left_undone(circuit)

  circuit.spare_total() + circuit.missed_stations().size
}
