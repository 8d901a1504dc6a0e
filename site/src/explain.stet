// Tells the player why a change can't be made, what a repair would do, and what a hint found.
import ./change { Change }
import ./hint { Hint }
import ./laid { headroom }
import ./pieces { Piece }
import ./swap { Swap, find_move }
import ./track { Fault, Obstacle, Track }

pub fn explain(change: Change, fault: Fault) -> Text {
  match fault {
    :none_left(kind) => "There's no {kind.noun} left in the box."
    :hits(at, obstacle) => "{name_of(at, change)} would {mishap(obstacle)}."
    :no_headroom(at, earlier) => {
      (piece, other) = (name_of(at, change), name_of(earlier, change).lower_ascii())
      "{piece} would run into {other}. A crossing needs {headroom} steps of headroom."
    }
  }
}

// A fault counts along the row that was refused, but the player sees the numbers of the real one.
fn name_of(at: Size, change: Change) -> Text {
  match change.source_of(at) {
    :on_table(was) => "Piece {was + 1}"
    :in_box(piece) => "The new {piece.noun}"
  }
}

table mishap(obstacle: Obstacle) -> Str {
  :ground  => "dig into the ground"
  :edge    => "hang off the table"
  :peak    => "run into a mountain"
  :station => "knock a station over"
  :lake    => "be in the lake. Climb a step to bridge it"
}

// What a repair does. Each swap has an instruction, but the two swaps of a move share theirs.
pub fn instructions(swaps: [Swap], pieces: [Piece]) -> List<Text> {
  require swaps.size <= 3  // So there's at most one move.

  var said = swaps.map(swap => instruction(swap, pieces))
  (taken, added) = find_move(swaps, pieces) else return said
  (from, to) = (swaps[taken].position(), swaps[added].position())

  // Pieces that go to one place do so in the order that they're named, which a move can jump.
  for between in taken + 1..added {
    if swaps[between].position() == to { said[between].add(", just before the moved piece") }
  }

  place = if to == pieces.size { "the end" } else { "before piece {to + 1}" }
  said[min(taken, added)] = "Move piece {from + 1}, a {pieces[from].noun}, to {place}"
  said.remove(max(taken, added))
  said
}

// Says what to do to `pieces`, which a player counts from 1.
fn instruction(swap: Swap, pieces: [Piece]) -> Text {
  match swap {
    :insert(at, piece) if at == pieces.size => "Add a {piece.noun} at the end"
    :insert(at, piece) => "Add a {piece.noun} before piece {at + 1}"
    :exchange(at, piece) if piece.kind == pieces[at].kind =>
      "Flip piece {at + 1} to make a {piece.noun}"
    :exchange(at, piece) => "Swap piece {at + 1} for a {piece.noun}"
    :remove(at) => "Take out piece {at + 1}, a {pieces[at].noun}"
  }
}

pub fn outcome(mended: Track) -> Text {
  var shortcomings = List<Text>()
  (spare, missed) = (mended.spare_total(), mended.missed_stations())
  if spare > 0 {
    shortcomings.push("leaves {spare.with_noun("piece", "pieces")} in the box")
  }

  if not missed.is_empty() {
    shortcomings.push("misses {missed.map(station => station.name).join(" and ")}")
  }

  if shortcomings.is_empty() { return "That finishes the railway." }
  "That closes the circuit, but {shortcomings.join(" and ")}."
}

pub fn nothing_found(broken: Track) -> Str {
  if broken.is_closed() {
    return "No swap of up to three pieces gets this circuit nearer to finished."
  }

  "No swap of up to three pieces closes this gap. Get nearer to the flag, or try another route."
}

pub fn verdict(hint: Hint) -> Text {
  match hint {
    :go_on(1, _) => "This line can still be finished, in 1 way."
    :go_on(ways, _) => "This line can still be finished, in {ways.with_commas()} ways."
    :go_back(keep, can_be_repaired) => {
      though = if can_be_repaired { " A repair would finish it, though." } else { "" }
      "Adding pieces can't finish this line. It goes wrong at piece {keep + 1}.{though}"
    }
  }
}
