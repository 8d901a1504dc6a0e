import ./color { hsl }
import ./solid { ring }

const tabletop = Circle { x: 10, y: 20, radius: 35 }

test "from above, east is right, north is up and height doesn't show" {
  camera = Camera(tabletop, Viewpoint { turn: 0.0, tilt: 90.0 })
  expect camera.line([Vector { x: 13.0, y: 24.0, z: 50.0 }]) == "M30.0 -40.0"
}

test "a face is drawn only from its front" {
  corners = ring(Vector {}, 5.0, 4)
  marks: List<Mark> = [:face(corners, hsl(1, 0, 0)), :face(corners.reversed(), hsl(2, 0, 0))]
  sprites = Camera(tabletop, Viewpoint {}).sprites([Solid { layer: 0, anchor: Vector {}, marks }])
  expect sprites[0].shapes.map(shape => shape.color.hue) == [1]
}

fn dot(hue: Int, layer: Int, north: F64) -> Solid {
  anchor = Vector { y: north }
  Solid { layer, anchor, marks: [:face(ring(anchor, 1.0, 3), hsl(hue, 0, 0))] }
}

test "nearer things are painted later, and higher things later still" {
  (turn, hues) = each((0.0, [3, 2, 1]), (180.0, [2, 3, 1]))
  sprites =
    Camera(tabletop, Viewpoint { turn }).sprites([dot(1, 1, 9.0), dot(2, 0, 0.0), dot(3, 0, 5.0)])
  expect sprites.map(sprite => sprite.shapes[0].color.hue) == hues
}
