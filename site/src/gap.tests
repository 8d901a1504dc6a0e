import ./exact { Point }
import ./pieces { end_of, row }

fn readings(letters: Str) -> List<Text> {
  gap = measure(end_of(row(letters)))
  [gap.distance_text(), gap.exact_texts().join(", "), gap.turn_text(), gap.height_text()]
}

expect readings("LLLLLLLL") == ["0 cm", "", "0°", "0 steps"]
expect readings("UU") == ["40.0 cm", "40 cm west", "0°", "2 steps down"]
expect readings("LLLL") == ["40.0 cm", "40 cm south", "180°", "0 steps"]
expect readings("L") == ["15.3 cm", "10√2 cm west, 20 − 10√2 cm south", "45° right", "0 steps"]

expect readings("UR")
  == ["34.6 cm", "20 + 10√2 cm west, 20 − 10√2 cm north", "45° left", "1 step down"]

expect readings("SSSsLLLSSsLLSSsLLL") == ["0.7 cm", "50√2 − 70 cm east", "0°", "0 steps"]

test "a gap is never rounded down to nothing" {
  end = Pose { at: Point { east: 239, northeast: -169, northwest: 169 } }
  expect measure(end).distance_text() == "under 1 mm"
}
