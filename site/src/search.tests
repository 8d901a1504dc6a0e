import ./helpers { meadow }
import ./pieces { Piece, closes, row, spell }
import ./swap { swapped }
import ./track

// Every row that's one letter away from one of these, worked out on the letters alone.
fn one_change_from(rows: Set<Text>) -> Set<Text> {
  var near = Set<Text>()
  for letters in rows {
    for at in 0..=letters.size {
      for letter in ["", "L", "R", "S", "s", "U", "D"] {
        near.add(letters[..at] + letter + letters[at..])
        if at < letters.size { near.add(letters[..at] + letter + letters[at + 1..]) }
      }
    }
  }

  near
}

test "the search finds the same circuits as trying every three changes" {
  set_time_limit(120s)
  letters = each("LLLLL", "ULLLLsLLL", "SLRLLSLLLL", "RRRRRRRR", "SSUS")
  nearby = one_change_from(one_change_from(one_change_from(Set.of([Text(letters)]))))
  expected = nearby.keys().filter(other => other != letters and closes(row(other)))

  broken = track.build(meadow, row(letters))
  found = Set.of(closing_swaps(broken).map(swaps => spell(swapped(broken.pieces, swaps))))
  expect found.keys().filter(other => other != letters).sorted() == expected.sorted()
}
