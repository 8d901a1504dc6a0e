import ../helpers { meadow }
import ../pieces { row }
import ../track

fn pier_layers_at(letters: Str, east: F64) -> List<Int> {
  standing = solids(track.build(meadow, row(letters))).filter(solid => not solid.is_flat)
  standing
    .filter(solid => solid.anchor.distance(Vector { x: east }) < 1.0)
    .map(solid => solid.layer)
}

test "a pier is as tall as its joint, and never stands on another line" {
  expect pier_layers_at("SSSUULLLLSSLLSS", 100.0) == [0, 1]
  expect pier_layers_at("SSSUULLLLSSLLSS", 40.0).is_empty()
}

test "each half of a piece is drawn at its own height" {
  halves = solids(track.build(meadow, row("USD"))).filter(solid => solid.is_flat)
  expect halves.map(solid => (solid.layer, solid.anchor.x, solid.anchor.z)) == [
    (0, 5.0, 1.5), (1, 15.0, 4.5), (1, 25.0, 6.0), (1, 35.0, 6.0), (1, 45.0, 4.5), (0, 55.0, 1.5),
  ]
}
