import ./exact { Heading, Point }
import ./pose { start }
import ./vector { Vector }

// A piece that runs north across the middle of a straight that's laid at the start.
fn across(piece: Piece, height: Int) -> Laid {
  Laid(Pose { at: Point { east: 1, north: -1 }, heading: 2, height }, piece)
}

test "a bridge has to be two steps up" {
  below = Laid(start, :straight)
  expect [0, 1, 2, 3].map(height => across(:straight, height).blocks(below))
    == [true, true, false, false]
  expect below.blocks(across(:straight, 1)) and not below.blocks(across(:straight, 2))
}

test "a ramp needs headroom at both of its ends" {
  expect across(:down, 2).blocks(Laid(start, :straight))
  expect not across(:up, 2).blocks(Laid(start, :straight))
  expect across(:straight, 2).blocks(Laid(start, :up))
  expect not across(:straight, 3).blocks(Laid(start, :up))
}

test "tracks can run side by side" {
  expect not Laid(Pose { at: Point { north: 1 } }, :straight).blocks(Laid(start, :straight))
}

test "a piece's centerline ends at its exact end" (piece: Piece, heading: Heading) {
  laid = Laid(Pose { at: Point { east: 2, northwest: 1 }, heading, height: 3 }, piece)
  (drawn, exact) = (laid.along(1.0), centerline.frame_of(laid.to))
  expect drawn.at.distance(exact.at) < 0.000001 and drawn.at.z == exact.at.z
  expect drawn.place(1.0, 0.0).distance(exact.place(1.0, 0.0)) < 0.000001
}

type Strides = Int where -2 <= it <= 2

test "pieces overlap whenever their wood does, and only if they're close" (
  a: Piece,
  b: Piece,
  heading: Heading,
  east: Strides,
  northeast: Strides,
  north: Strides,
  northwest: Strides,
) {
  first = Laid(start, a)
  second = Laid(Pose { at: Point { east, northeast, north, northwest }, heading }, b)
  (line, other_line) = (fine_line(first), fine_line(second))
  nearest = line.flat_map(p => other_line.map(q => p.distance(q))).min() else panic("no points")
  if nearest <= 6.0 { expect first.overlaps(second) }
  if nearest > 7.2 { expect not first.overlaps(second) }
}

fn fine_line(laid: Laid) -> List<Vector> { List.filled_by(41, i => laid.along(F64(i) / 40.0).at) }

test "a piece noses up to the start only from behind it" {
  heading: Heading = each(0..8)
  arriving = Laid(Pose { at: Point { east: -2 }.turned(heading), heading }, :straight)
  expect arriving.noses_up_to_start() == [0, 1, 7].has(heading)
  expect not Laid(arriving.from, :short).noses_up_to_start()
}
