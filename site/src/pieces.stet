// The pieces of track, and what it means for a row of them to close.
import ./exact { Point }
import ./motion { Motion, motion_of }
import ./pose { Pose, start }

// What a piece is while it lies in the box.
pub table Kind | noun: Str {
  curve        | "curve"
  straight     | "straight"
  short        | "short straight"
  ramp         | "cog ramp"
}

// The ways to lay a piece. A curve or a ramp can go either way round.
pub table Piece | kind: Kind | letter: Char | turn: Int | rise: Int | noun: Str {
  left          | :curve     | 'L'          | 1         | 0         | "left curve"
  right         | :curve     | 'R'          | -1        | 0         | "right curve"
  straight      | :straight  | 'S'          | 0         | 0         | "straight"
  short         | :short     | 's'          | 0         | 0         | "short straight"
  up            | :ramp      | 'U'          | 0         | 1         | "ramp up"
  down          | :ramp      | 'D'          | 0         | -1        | "ramp down"
}

// A straight or a ramp spans 20 cm, and a curve is an eighth of a circle whose radius is 20 cm. So
// a curve's end is two strides to the circle's center, and two more out again.
table reach(piece: Piece) -> Point {
  :left  => Point { north: 2, northwest: -2 }
  :right => Point { north: -2, northeast: 2 }
  :short => Point { east: 1 }
  else   => Point { east: 2 }
}

pub fn Piece.move(self) -> Pose {
  Pose { at: reach(self), heading: (@turn + 8) % 8, height: @rise }
}

// Where the pieces end, if they're joined one after another from the start.
pub fn end_of(pieces: [Piece]) -> Pose {
  claim result.height == pieces.count(piece => piece == :up) - pieces.count(piece => piece == :down)
  claim result.heading == pieces.sum(piece => piece.turn).floor_mod(8)
  claim motion_of(result) == travel(pieces)

  last = pieces.last() else return start
  end_of(pieces[..pieces.size - 1]).then(last.move())
}

pub spec fn travel(pieces: [Piece]) -> Motion {
  last = pieces.last() else return Motion {}
  travel(pieces[..pieces.size - 1]).then(motion_of(last.move()))
}

pub fn closes(pieces: [Piece]) -> Bool { not pieces.is_empty() and end_of(pieces) == start }

// A row of pieces is written with a letter for each, as in "SLLU".
pub fn spell(pieces: [Piece]) -> Text { pieces.map(piece => "{piece.letter}").join("") }

pub fn parse(letters: Str) -> List<Piece>? {
  // Every letter is read, or none is.
  claim if result is some(pieces) {
    pieces.map(piece => Int(piece.letter)) == utf8_chars(letters)
  } else {
    any code in utf8_chars(letters) {
      every piece: Piece { Int(piece.letter) != code }
    }
  }

  var pieces = List<Piece>()
  for letter in letters.chars {
    pieces.push(try Piece.all.first_where(it => it.letter == letter))
  }

  pieces
}

pub proof fn letters_read_back(pieces: [Piece]) {
  claim parse(spell(pieces)) is some(again) and again == pieces

  has_a_letter_each(pieces)
}

proof fn has_a_letter_each(pieces: [Piece]) {
  claim utf8_chars(spell(pieces)) == pieces.map(piece => Int(piece.letter))

  last = pieces.last() else return
  rest = pieces[..pieces.size - 1]
  has_a_letter_each(rest)
  prove spell(pieces) == spell(rest) + "{last.letter}"
}

// Reads letters that are written in the source.
pub fn row(letters: Str) -> List<Piece> { parse(letters) else panic("a letter names no piece") }
