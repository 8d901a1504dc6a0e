import ../laid { headroom }

test "the train fits under two steps, and wouldn't under one" {
  on_rails = Frame { at: Vector { z: deck } }
  var top = 0.0
  for mark in (engine(on_rails) + coach(on_rails)).flat_map(solid => solid.marks) {
    :face(corners, _) = mark else continue
    for corner in corners { top = max(top, corner.z) }
  }

  expect F64(headroom - 1) * step < top < F64(headroom) * step
}
