// What a hint says about a track. `answers` has a row for each finished railway of its box.
import ./level { Level }
import ./pieces { Piece }
import ./repair { a_repair_finishes, has_finishing_repair }
import ./track { Track, is_railway, same_pieces_lie_alike }

pub type Hint =
  | go_on(ways: Int, next: Piece)
  // The line goes wrong just after its first `keep` pieces.
  | go_back(keep: Size, can_be_repaired: Bool)

pub fn advise(track: Track, answers: [List<Piece>]) -> Hint {
  require not track.is_finished()
  claim is_true_of(result, track, answers)

  pieces = track.pieces
  ways = count_ways(pieces, answers)
  if ways > 0 { return :go_on(ways, best_next(pieces, answers)) }
  :go_back(most_to_keep(pieces, answers), a_repair_finishes(track))
}

pub spec fn is_true_of(hint: Hint, track: Track, answers: [List<Piece>]) -> Bool {
  pieces = track.pieces
  match hint {
    :go_on(ways, next) =>
      ways > 0 and ways == ways_from(pieces, answers) and is_best_next(next, pieces, answers)
    :go_back(keep, can_be_repaired) => ways_from(pieces, answers) == 0
      and is_most_to_keep(keep, pieces, answers)
      and can_be_repaired == has_finishing_repair(track)
  }
}

spec fn ways_from(pieces: [Piece], answers: [List<Piece>]) -> Int {
  answers.count(answer => answer.starts_with(pieces))
}

spec fn ways_through(pieces: [Piece], next: Piece, answers: [List<Piece>]) -> Int {
  answers.count(answer => answer.starts_with(pieces) and answer.get(pieces.size) == next)
}

// No piece leaves more ways, and none that comes earlier in the box leaves as many.
spec fn is_best_next(next: Piece, pieces: [Piece], answers: [List<Piece>]) -> Bool {
  most = ways_through(pieces, next, answers)
  every other: Piece {
    ways = ways_through(pieces, other, answers)
    ways < most or (ways == most and Int(next) <= Int(other))
  }
}

// Keeping this many pieces leaves a way, and keeping any more leaves none.
spec fn is_most_to_keep(keep: Size, pieces: [Piece], answers: [List<Piece>]) -> Bool {
  keep <= pieces.size
    and ways_from(pieces[..keep], answers) > 0
    and every more in keep + 1..=pieces.size { ways_from(pieces[..more], answers) == 0 }
}

// The next piece never leads into a dead end, so long as every answer is a finished railway.
pub proof fn next_piece_leads_on(track: Track, answers: [List<Piece>], ways: Int, next: Piece) {
  require not is_railway(track) and is_true_of(:go_on(ways, next), track, answers)
  require every answer in answers {
    any way: Track { is_finished_in(track.level, way) and way.pieces == answer }
  }

  claim any way: Track {
    is_finished_in(track.level, way)
      and way.pieces.starts_with(track.pieces)
      and way.pieces.get(track.pieces.size) == next
  }

  prove every way: Track {
    if is_finished_in(track.level, way) { way.pieces != track.pieces }
  } by {
    same_pieces_lie_alike(way, track)
  }

  prove every answer in answers {
    if answer.starts_with(track.pieces) {
      answer.size > track.pieces.size
        and ways_through(track.pieces, answer[track.pieces.size], answers) > 0
    }
  }

  prove ways_through(track.pieces, next, answers) > 0
}

spec fn is_finished_in(level: Level, way: Track) -> Bool {
  identical(way.level, level) and is_railway(way)
}

fn count_ways(pieces: [Piece], answers: [List<Piece>]) -> Int {
  claim result == ways_from(pieces, answers)

  answers.count(answer => answer.starts_with(pieces))
}

fn best_next(pieces: [Piece], answers: [List<Piece>]) -> Piece {
  claim is_best_next(result, pieces, answers)

  best = Piece.all.max_by(next => {
    ways = answers.count(answer => answer.starts_with(pieces) and answer.get(pieces.size) == next)
    (ways, -Int(next))
  })

  best else panic("there are no pieces")
}

fn most_to_keep(pieces: [Piece], answers: [List<Piece>]) -> Size {
  claim is_most_to_keep(result, pieces, answers)

  for keep in reverse 0..=pieces.size {
    if count_ways(pieces[..keep], answers) > 0 { return keep }
  }

  panic("a box has no answers")
}
