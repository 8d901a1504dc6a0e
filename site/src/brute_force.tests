// A slow, plain way to find repairs. It knows nothing of swaps or shifts, so keep it apart from
// them.
import random
import ./level { Level }
import ./pieces { Piece, end_of, spell }
import ./pose { Pose, start }
import ./track { Track, build }

// Each circuit that's within three changes of the row, and the fewest changes that make it.
pub fn circuits_near(pieces: [Piece]) -> Map<Text, Int> {
  tails = List.filled_by(pieces.size + 1, at => end_of(pieces[at..]))
  var walk = Walk { pieces, tails }
  walk.go_on(0, start, 0)
  walk.circuits
}

type Walk {
  pieces: List<Piece>,
  // The move that the rest of the row makes from each joint.
  tails: List<Pose>,
  so_far: List<Piece> = [],
  circuits: Map<Text, Int> = Map(),
}

// The first `used` pieces have become `so_far`, which ends at `end`.
fn Walk.go_on(edit self, used: Int, end: Pose, changes: Int) {
  is_over = changes == 3 or used == @pieces.size
  if is_over and end.then(@tails[used]) == start {
    letters = spell(@so_far + @pieces[used..])
    if letters != "" {
      @circuits[letters] = min(changes, @circuits.get(letters) else 3)
    }
  }

  if changes == 3 { return }
  for piece in Piece.all {
    next = end.then(piece.move())
    @so_far.push(piece)
    @go_on(used, next, changes + 1)
    if used < @pieces.size {
      @go_on(used + 1, next, if piece == @pieces[used] { changes } else { changes + 1 })
    }

    _ = @so_far.pop()
  }

  if used < @pieces.size { @go_on(used + 1, end, changes + 1) }
}

// The box's answer after some random changes, as a player might have laid it.
pub fn spoiled(level: Level, changes: Int, seed: u64) -> Track {
  var dice = random.new(seed)
  loop {
    var pieces = copy level.lid
    for _ in 0..changes {
      (at, piece) = (dice.below(pieces.size), Piece.all[dice.below(Piece.all.size)])
      match dice.below(3) {
        0 => pieces.insert(at, piece)
        1 if piece != pieces[at] => pieces[at] = piece
        else => _ = pieces.remove(at)
      }
    }

    return build(level, pieces) catch _ { continue }
  }
}
