import ./levels
import ./pieces { row }
import ./track { build }

test "a circuit that isn't finished is told what it lacks" {
  expect outcome(build(levels.all[0], row("ULLSLLDLLSLL")))
    == "That closes the circuit, but leaves 2 pieces in the box and misses Larch Halt."
}

const new_start = Change.swap(:exchange(0, :short))

expect explain(new_start, :no_headroom(10, 0))
  == "Piece 11 would run into the new short straight. A crossing needs 2 steps of headroom."

expect explain(new_start, :no_headroom(10, 2))
  == "Piece 11 would run into piece 3. A crossing needs 2 steps of headroom."

expect Obstacle.all.map(obstacle => explain(new_start, :hits(4, obstacle))) == [
  "Piece 5 would dig into the ground.",
  "Piece 5 would hang off the table.",
  "Piece 5 would run into a mountain.",
  "Piece 5 would knock a station over.",
  "Piece 5 would be in the lake. Climb a step to bridge it.",
]
