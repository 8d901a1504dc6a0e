import math { pi }

test "circles, ovals and hills close" {
  for letters in ["LLLLLLLL", "RRRRRRRR", "SLLLLssLLLL", "ULLLLDLLLL", "LSLLLLSLLL"] {
    expect closes(row(letters))
  }
}

test "an empty table isn't a circuit" { expect not closes([]) }

test "a miss in position alone doesn't close" {
  pieces = row("SLLLLsLLLL")
  expect end_of(pieces) == Pose { at: Point { east: 1 } } and not closes(pieces)
}

test "a miss in heading alone doesn't close" {
  pieces = row("SLLLLLLS")
  expect end_of(pieces) == Pose { heading: 6 } and not closes(pieces)
}

test "a miss in height alone doesn't close" {
  pieces = row("ULLLLSLLLL")
  expect end_of(pieces) == Pose { height: 1 } and not closes(pieces)
}

test "a miss of seven millimeters doesn't close" {
  // A triangle with two sides of 50 cm needs a third of 70.7 cm, and this one has 70.
  pieces = row("SSSsLLLSSsLLSSsLLL")
  end = end_of(pieces)
  expect end.at.x().cm().is_near(-0.711, 0.001) and end.at.y().is_zero()
  expect end.heading == 0 and not closes(pieces)
}

test "the exact end is where trigonometry puts it" (pieces: List<Piece>) {
  var x = 0.0, y = 0.0, angle = 0.0
  for piece in pieces {
    (chord, bend) = match piece {
      :left => (40.0 * (pi / 8.0).sin(), pi / 4.0)
      :right => (40.0 * (pi / 8.0).sin(), -pi / 4.0)
      :short => (10.0, 0.0)
      else => (20.0, 0.0)
    }

    x += chord * (angle + bend / 2.0).cos()
    y += chord * (angle + bend / 2.0).sin()
    angle += bend
  }

  end = end_of(pieces).at
  expect end.x().cm().is_near(x, 0.000001) and end.y().cm().is_near(y, 0.000001)
}

test "a row reads back from its letters" (pieces: List<Piece>) {
  expect parse(spell(pieces)) == pieces
}

expect parse("SL?") is none
