// Tells the player why a row of pieces can't be built.
import ./laid { headroom }
import ./track { Fault, Obstacle }

pub fn explain(fault: Fault) -> Text {
  match fault {
    :none_left(kind) => "There's no {kind.noun} left in the box."
    :hits(at, obstacle) => "Piece {at + 1} would {mishap(obstacle)}."
    :no_headroom(at, earlier) => "Piece {at + 1} would run into piece {earlier + 1}. A crossing needs {headroom} steps of headroom."
  }
}

table mishap(obstacle: Obstacle) -> Str {
  :ground  => "dig into the ground"
  :edge    => "hang off the table"
  :peak    => "run into a mountain"
  :station => "knock a station over"
  :lake    => "be in the lake. Climb a step to bridge it"
}
