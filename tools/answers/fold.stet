// Writes rows as site/src/answers.stet reads them. Shared endings make that thirty times smaller.
import /site/src/pieces { Piece }

// There's at least one row, and they all have the same number of pieces.
pub fn fold(rows: [List<Piece>]) -> Text {
  var numbers = Map<Text, Int>()
  _ = number_endings(rows, 0, edit numbers)
  numbers.keys().join(" ")
}

// Returns the number of the word for these rows' pieces from `at` onward, and adds it if it's new.
fn number_endings(rows: [List<Piece>], at: Size, edit numbers: Map<Text, Int>) -> Int {
  if at == rows[0].size { return 0 }
  var branches = List<Text>()
  for piece, group in rows.group_by(row => row[at]) {
    branches.push("{piece.letter}{number_endings(group, at + 1, edit numbers)}")
  }

  unused = numbers.size + 1
  numbers.get_or_insert(branches.join(","), unused)
}
