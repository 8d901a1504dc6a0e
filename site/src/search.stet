// Finds every set of up to three swaps that would bring a track's loose end to its start.
//
// A swap shifts all of the track beyond it as one rigid body, and several swaps shift the end by
// each of their shifts in turn. So there's no need to try the millions of triples. For each pair
// of later swaps, we look up the earlier swaps whose shift would take the end the rest of the way.
import ./pose { Pose, start }
import ./swap { Swap, possible_swaps }
import ./track { Track }

type Trial { swap: Swap, shift: Pose }

pub fn closing_swaps(track: Track) -> List<List<Swap>> {
  joints = [start] + track.laid.map(laid => laid.to)
  trials = possible_swaps(track.pieces).map(swap => Trial { swap, shift: shift_of(swap, joints) })
  by_end_mended = trials.group_by(trial => trial.shift.undone())

  var found = List<List<Swap>>()
  complete([], track.end, by_end_mended, edit found)
  for last in trials {
    end = last.shift.then(track.end)
    complete([last.swap], end, by_end_mended, edit found)
    for middle in trials {
      if not can_precede(middle.swap, last.swap) { break }
      complete([middle.swap, last.swap], middle.shift.then(end), by_end_mended, edit found)
    }
  }

  found
}

// The `later` swaps leave the track's end at `end`. This adds each way to close it with one more.
fn complete(
  later: [Swap],
  end: Pose,
  by_end_mended: Map<Pose, List<Trial>>,
  edit found: List<List<Swap>>,
) {
  firsts = by_end_mended.get(end) else return
  for first in firsts {
    if later.is_empty() or can_precede(first.swap, later[0]) { found.push([first.swap] + later) }
  }
}

fn shift_of(swap: Swap, joints: [Pose]) -> Pose {
  before = joints[swap.position()]
  old_end = if swap is :insert(_, _) { before } else { joints[swap.position() + 1] }
  new_end = if swap.new_piece() is some(piece) { before.then(piece.move()) } else { before }
  new_end.then(old_end.undone())
}

// Several pieces can go in at one joint, but a piece can be exchanged or removed only once.
fn can_precede(a: Swap, b: Swap) -> Bool {
  a.position() < b.position() or (a.position() == b.position() and a is :insert(_, _))
}
