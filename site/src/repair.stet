// Suggests repairs. The search only proposes swaps, and each proposal is built before it's offered.
import ./pieces { Kind, Piece }
import ./search
import ./swap { Swap, swapped }
import ./track { Track }

const most_suggestions = 3

pub type Repair { pub readonly swaps: List<Swap>, pub readonly mended: Track }
  claim 1 <= @swaps.size <= 3 and @mended.is_closed()

// Returns the repairs that get nearest to finishing, and of those the ones with the fewest swaps.
pub fn suggest(broken: Track) -> List<Repair> {
  claim every repair in result { mends(repair, broken) }

  found = proposals(broken).filter_map(swaps => try_swaps(broken, swaps))
  best = found.map(rank).min() else return []
  if broken.is_closed() and best.0 >= shortfall(broken) { return [] }
  found.filter(repair => rank(repair) == best).first_items(most_suggestions)
}

// Different swaps often come to the same track, as when any of four curves is taken out. Building
// is the slow part, so this keeps only the shortest way to each.
fn proposals(broken: Track) -> List<List<Swap>> {
  var seen = Set<List<Piece>>()
  shortest_first = search.closing_swaps(broken).sorted_by(swaps => swaps.size)
  shortest_first.filter(swaps => seen.add(swapped(broken.pieces, swaps)))
}

// Making the repair's swaps gives a closed track, from no more pieces than this box has.
pub spec fn mends(repair: Repair, broken: Track) -> Bool {
  pieces = repair.mended.pieces
  pieces == swapped(broken.pieces, repair.swaps)
    and identical(repair.mended.level, broken.level)
    and every kind: Kind {
      pieces.count(piece => piece.kind == kind) <= broken.level.stock.count(kind)
    }
}

fn try_swaps(broken: Track, swaps: [Swap]) -> Repair? {
  claim if result is some(repair) { mends(repair, broken) }

  mended = track.build(broken.level, swapped(broken.pieces, swaps)) catch _ { return none }
  if 1 <= swaps.size <= 3 and mended.is_closed() { Repair { swaps, mended } } else { none }
}

fn rank(repair: Repair) -> (Int, Int) { (shortfall(repair.mended), repair.swaps.size) }

// How much a circuit leaves undone.
fn shortfall(circuit: Track) -> Int { circuit.spare_total() + circuit.missed_stations().size }
