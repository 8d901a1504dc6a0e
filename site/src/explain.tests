import ./levels
import ./pieces { row }
import ./swap { possible_swaps, swapped }
import ./track { build }

test "a circuit that isn't finished is told what it lacks" {
  expect outcome(build(levels.all[0], row("ULLSLLDLLSLL")))
    == "That closes the circuit, but leaves 2 pieces in the box and misses Larch Halt."
}

const new_start = Change.swap(:exchange(0, :short))

expect explain(new_start, :no_headroom(10, 0))
  == "Piece 11 would run into the new short straight. A crossing needs 2 steps of headroom."

expect explain(new_start, :no_headroom(10, 2))
  == "Piece 11 would run into piece 3. A crossing needs 2 steps of headroom."

expect Obstacle.all.map(obstacle => explain(new_start, :hits(4, obstacle))) == [
  "Piece 5 would dig into the ground.",
  "Piece 5 would hang off the table.",
  "Piece 5 would run into a mountain.",
  "Piece 5 would knock a station over.",
  "Piece 5 would be in the lake. Climb a step to bridge it.",
]

test "instructions count pieces from 1" {
  swaps: List<Swap> = [
    :insert(0, :up), :insert(2, :short), :exchange(1, :right), :exchange(1, :down), :remove(0),
  ]
  expect swaps.map(swap => instruction(swap, row("SL"))) == [
    "Add a ramp up before piece 1",
    "Add a short straight at the end",
    "Flip piece 2 to make a right curve",
    "Swap piece 2 for a ramp down",
    "Take out piece 1, a straight",
  ]
}

// For each piece on the table, and for the end, what goes in before it and what becomes of it.
data Place { arrivals: List<Piece> = [], moved: Size? = none, piece: Piece? }

fn piece_called(noun: Str) -> Piece {
  Piece.all.first_where(piece => piece.noun == noun) else panic("no piece is called that")
}

fn index_of(number: Str) -> Int { (number.to_int() else panic("that's no number")) - 1 }

fn halves(text: Str, middle: Str) -> (Text, Text) {
  (before, some(after)) = text.cut_text(middle) else panic("an instruction is missing some words")
  (before, after)
}

// Does as one of a repair's instructions says, as a player would, from its words alone.
fn follow(sentence: Str, pieces: [Piece], edit places: List<Place>) {
  (verb, rest) = halves(sentence, if sentence.starts_with("Add") { " a " } else { " piece " })
  end = "before piece {pieces.size + 1}"
  match verb {
    "Add" => {
      (noun, place) = halves(rest.replace("at the end", end), " before piece ")
      (number, proviso) = place.cut_text(", just before the moved piece")
      edit there = places[index_of(number)]
      at = if proviso is none { there.arrivals.size } else { there.moved else panic("none moved") }
      there.arrivals.insert(at, piece_called(noun))
    }
    "Swap" | "Flip" => {
      (number, noun) = halves(rest, if verb == "Swap" { " for a " } else { " to make a " })
      places[index_of(number)].piece = piece_called(noun)
    }
    "Take out" | "Move" => {
      (what, to) = rest.cut_text(", to ")
      (number, noun) = halves(what, ", a ")
      expect places[index_of(number)].piece.take() == piece_called(noun)
      if to is some(place) {
        before = halves(place.replace("the end", end), "before piece ").1
        edit there = places[index_of(before)]
        there.moved = there.arrivals.size
        there.arrivals.push(piece_called(noun))
      }
    }
    else => panic("an instruction can't be read")
  }
}

fn expect_good_instructions(swaps: [Swap], pieces: [Piece]) {
  said = instructions(swaps, pieces)
  var places = List.filled_by(pieces.size + 1, at => Place { piece: pieces.get(at) })
  for sentence in said { follow(sentence, pieces, edit places) }
  described = places.flat_map(place => place.arrivals + [place.piece].filter_map(it => it))
  expect (said, described) == (said, swapped(pieces, swaps))

  // No piece has to go into the box and come out again.
  for piece in Piece.all {
    adds = said.filter(sentence => sentence.starts_with("Add a {piece.noun} "))
    if said.any(
      sentence => sentence.starts_with("Take out") and sentence.ends_with(", a {piece.noun}")
    ) {
      expect adds == []
    }
  }
}

test "the instructions for any three swaps describe their track, and add nothing that they take out" {
  set_time_limit(120s)
  pieces = row(each("LRL", "USs"))
  all = possible_swaps(pieces)
  for first in all {
    expect_good_instructions([first], pieces)
    for second in all.filter(it => can_follow(it, first)) {
      expect_good_instructions([first, second], pieces)
      for third in all.filter(it => can_follow(it, second)) {
        expect_good_instructions([first, second, third], pieces)
      }
    }
  }
}

fn can_follow(swap: Swap, earlier: Swap) -> Bool {
  swap.position() >= earlier.position() + (if earlier is :insert(_, _) { 0 } else { 1 })
}

test "a move stands where its first swap would, and takes the partner nearest the start" {
  pieces = row("SLULD")
  expect instructions([:insert(0, :left), :exchange(2, :short), :remove(3)], pieces)
    == ["Move piece 4, a left curve, to before piece 1", "Swap piece 3 for a short straight"]
  expect instructions([:remove(0), :remove(1), :insert(5, :left)], pieces)
    == ["Take out piece 1, a straight", "Move piece 2, a left curve, to the end"]
  expect instructions([:remove(1), :remove(3), :insert(5, :left)], pieces)
    == ["Move piece 2, a left curve, to the end", "Take out piece 4, a left curve"]
  expect instructions([:insert(0, :left), :remove(3), :insert(5, :left)], pieces)
    == ["Move piece 4, a left curve, to before piece 1", "Add a left curve at the end"]
}

test "a piece that goes back the other way round isn't moved" {
  expect instructions([:remove(0), :insert(2, :right)], row("LS"))
    == ["Take out piece 1, a left curve", "Add a right curve at the end"]
}
