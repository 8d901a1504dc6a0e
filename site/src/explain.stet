// Tells the player why a row of pieces can't be built, and what a repair would achieve.
import ./laid { headroom }
import ./track { Fault, Obstacle, Track }

pub fn explain(fault: Fault) -> Text {
  match fault {
    :none_left(kind) => "There's no {kind.noun} left in the box."
    :hits(at, obstacle) => "Piece {at + 1} would {mishap(obstacle)}."
    :no_headroom(at, earlier) => "Piece {at + 1} would run into piece {earlier + 1}. A crossing needs {headroom} steps of headroom."
  }
}

table mishap(obstacle: Obstacle) -> Str {
  :ground  => "dig into the ground"
  :edge    => "hang off the table"
  :peak    => "run into a mountain"
  :station => "knock a station over"
  :lake    => "be in the lake. Climb a step to bridge it"
}

pub fn outcome(mended: Track) -> Text {
  var shortcomings = List<Text>()
  (spare, missed) = (mended.spare_total(), mended.missed_stations())
  if spare > 0 {
    shortcomings.push("leaves {spare.with_noun("piece", "pieces")} in the box")
  }

  if not missed.is_empty() {
    shortcomings.push("misses {missed.map(station => station.name).join(" and ")}")
  }

  if shortcomings.is_empty() { return "That finishes the railway." }
  "That closes the circuit, but {shortcomings.join(" and ")}."
}
