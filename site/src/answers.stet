// Every finished railway of each box. Finding them is slow, so tools/answers writes answers.txt.
//
// That has a line for each box, with its id and then some words, which are numbered from 1. A word
// stands for a set of endings. So "S2,D5" is a straight and then any ending of word 2, or a ramp
// down and then any of word 5. Word 0 is the empty ending, and the last word is the whole railways.
import ./level { Level }
import ./pieces { Piece, row }

pub const written: Str = embed "answers.txt"

pub fn answers_to(level: Level) -> List<List<Piece>> {
  for line in written.lines() {
    if line.strip_prefix("{level.id} ") is some(words) { return unfold(words) }
  }

  panic("a box has no answers")
}

pub fn unfold(words: Str) -> List<List<Piece>> {
  var endings: List<List<List<Piece>>> = [[[]]]
  for word in words.words() {
    var rows = List<List<Piece>>()
    for branch in word.split(',') {
      first = row(branch[..1])
      number = branch[1..].to_int() else panic("a branch has no number")
      for rest in endings[number] { rows.push(first + rest) }
    }

    endings.push(rows)
  }

  endings.remove(endings.size - 1)
}
