import ./brute_force { circuits_near, spoiled }
import ./helpers { meadow }
import ./levels
import ./pieces { Piece, closes, row, spell }
import ./swap { swapped }
import ./track

// Every row that's one letter away from one of these, worked out on the letters alone.
fn one_change_from(rows: Set<Text>) -> Set<Text> {
  var near = Set<Text>()
  for letters in rows {
    for at in 0..=letters.size {
      for letter in ["", "L", "R", "S", "s", "U", "D"] {
        near.add(letters[..at] + letter + letters[at..])
        if at < letters.size { near.add(letters[..at] + letter + letters[at + 1..]) }
      }
    }
  }

  near
}

test "the search finds the same circuits as trying every three changes" {
  set_time_limit(120s)
  letters = each("LLLLL", "ULLLLsLLL", "SLRLLSLLLL", "RRRRRRRR", "SSUS")
  nearby = one_change_from(one_change_from(one_change_from(Set.of([Text(letters)]))))
  expected = nearby.keys().filter(other => other != letters and closes(row(other)))

  broken = track.build(meadow, row(letters))
  found = Set.of(closing_swaps(broken).map(swaps => spell(swapped(broken.pieces, swaps))))
  expect found.keys().filter(other => other != letters).sorted() == expected.sorted()

  // This checks the quicker brute force, which the tests on real boxes rely on.
  walked = circuits_near(broken.pieces).keys()
  expect walked.filter(other => other != letters).sorted() == expected.sorted()
}

test "in every box, the search finds the same circuits as brute force" {
  set_time_limit(120s)
  (level, changes) = (levels.all[each(0..levels.all.size)], each(0..=3))
  broken = spoiled(level, changes, u64(changes))
  found = Set.of(closing_swaps(broken).map(swaps => spell(swapped(broken.pieces, swaps))))
  expect found.has(spell(level.lid))
  expect found.keys().sorted() == circuits_near(broken.pieces).keys().sorted()
}
