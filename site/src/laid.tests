import math { pi }
import ./exact { Heading, Point }
import ./pose { start }
import ./vector { Vector }

// A piece that runs north across the middle of a straight that's laid at the start.
fn across(piece: Piece, height: Int) -> Laid {
  Laid(Pose { at: Point { east: 1, north: -1 }, heading: 2, height }, piece)
}

test "a bridge has to be two steps up" {
  below = Laid(start, :straight)
  expect [0, 1, 2, 3].map(height => across(:straight, height).blocks(below))
    == [true, true, false, false]
  expect below.blocks(across(:straight, 1)) and not below.blocks(across(:straight, 2))
}

test "a ramp needs headroom at both of its ends" {
  expect across(:down, 2).blocks(Laid(start, :straight))
  expect not across(:up, 2).blocks(Laid(start, :straight))
  expect across(:straight, 2).blocks(Laid(start, :up))
  expect not across(:straight, 3).blocks(Laid(start, :up))
}

test "tracks can run side by side" {
  expect not Laid(Pose { at: Point { north: 1 } }, :straight).blocks(Laid(start, :straight))
}

test "a piece's centerline ends at its exact end" (piece: Piece, heading: Heading) {
  laid = Laid(Pose { at: Point { east: 2, northwest: 1 }, heading, height: 3 }, piece)
  (drawn, exact) = (laid.along(1.0), centerline.frame_of(laid.to))
  expect drawn.at.distance(exact.at) < 0.000001 and drawn.at.z == exact.at.z
  expect drawn.place(1.0, 0.0).distance(exact.place(1.0, 0.0)) < 0.000001
}

type Strides = Int where -2 <= it <= 2

test "pieces overlap whenever their wood does, and only if they're close" (
  a: Piece,
  b: Piece,
  heading: Heading,
  east: Strides,
  northeast: Strides,
  north: Strides,
  northwest: Strides,
) {
  first = Laid(start, a)
  second = Laid(Pose { at: Point { east, northeast, north, northwest }, heading }, b)
  (line, other_line) = (fine_line(first), fine_line(second))
  nearest = line.flat_map(p => other_line.map(q => p.distance(q))).min() else panic("no points")
  if nearest <= 6.0 { expect first.overlaps(second) }
  if nearest > 7.2 { expect not first.overlaps(second) }
}

fn fine_line(laid: Laid) -> List<Vector> { List.filled_by(41, i => laid.along(F64(i) / 40.0).at) }

test "a piece noses up to the start only from behind it" {
  heading: Heading = each(0..8)
  arriving = Laid(Pose { at: Point { east: -2 }.turned(heading), heading }, :straight)
  expect arriving.noses_up_to_start() == [0, 1, 7].has(heading)
  expect not Laid(arriving.from, :short).noses_up_to_start()
}

// The piece, laid so that it ends at this pose.
fn ending_at(end: Pose, piece: Piece) -> Laid { Laid(end.then(piece.move().undone()), piece) }

fn cm_from_flag(at: Point) -> F64 { at.x().cm().hypot(at.y().cm()) }

// Every place within 12 cm of the flag that takes at most seven strides in each direction.
fn places_near_flag() -> List<Point> {
  var places = List<Point>()
  for east in -7..=7 {
    for northeast in -7..=7 {
      for north in -7..=7 {
        for northwest in -7..=7 { places.push(Point { east, northeast, north, northwest }) }
      }
    }
  }

  places.filter(at => cm_from_flag(at) < 12.0)
}

test "a piece noses up to the start only if it ends within 7 cm of it" {
  (piece, heading) = (Piece.all[each(0..Piece.all.size)], each(7, 0, 1))
  var let_off = List<F64>(), not_let_off = List<F64>()
  for at in places_near_flag().filter(it => it.x().cm() <= 1.0) {
    is_let_off = ending_at(Pose { at, heading }, piece).noses_up_to_start()
    edit side = if is_let_off { let_off } else { not_let_off }
    side.push(cm_from_flag(at))
  }

  // None of the places lies between these two distances.
  expect let_off.max()?.to_fixed(3) == "6.789" and not_let_off.min()?.to_fixed(3) == "7.002"
}

test "any piece can meet the start, or run a centimeter past it, but no further" {
  piece = Piece.all[each(0..Piece.all.size)]
  for at in places_near_flag().filter(it => cm_from_flag(it) < 6.9) {
    expect ending_at(Pose { at }, piece).noses_up_to_start() == (at.x().cm() < 1.05)
  }
}

test "a piece's spots run from joint to joint, at most 25 mm apart" {
  (piece, heading) = (Piece.all[each(0..Piece.all.size)], each(0..8))
  laid = Laid(Pose { at: Point { east: 3, north: -2 }, heading }, piece)
  expect laid.spots.size == 9

  // This walks the piece in eight chords, without the centerline's help.
  bend = F64(piece.turn) * pi / 32.0
  chord = match piece {
    :left | :right => 400.0 * (pi / 64.0).sin()
    :short => 12.5
    else => 25.0
  }

  var x = 300.0, y = -200.0, angle = F64(heading) * pi / 4.0
  for spot in laid.spots {
    expect F64(spot.x).is_near(x, 0.501) and F64(spot.y).is_near(y, 0.501)
    x += chord * (angle + bend / 2.0).cos()
    y += chord * (angle + bend / 2.0).sin()
    angle += bend
  }
}
