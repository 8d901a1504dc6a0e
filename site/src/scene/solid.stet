// The flat-sided solids that the model railway is drawn from.
import math { tau }
import ../centerline { Frame }
import ../vector { Vector, toward }
import ./color { Color }

pub type Mark =
  // A face can be seen from the side where its corners run counterclockwise.
  | face(corners: List<Vector>, color: Color)
  | lines(paths: List<List<Vector>>, color: Color, width: F64)

// The camera looks down, so of two things in one line of sight, the higher is the nearer. Solids
// are therefore painted by layers, one for each height step, and tall things are cut to match.
// Within a layer, what lies flat comes first, and the rest goes from back to front.
pub data Solid { layer: Int, is_flat: Bool = false, anchor: Vector, marks: List<Mark> }

const sun = Vector { x: -0.55, y: -0.35, z: 0.76 }

// A face that's darker the further it's turned from the sun.
pub fn lit_face(take corners: List<Vector>, color: Color) -> Mark {
  normal = (corners[1] - corners[0]).cross(corners[2] - corners[0])
  light = normal.dot(sun) / normal.dot(normal).sqrt()
  lightness = (F64(color.lightness) * (0.79 + 0.27 * light)).to_int_clamped(0, 100)
  :face(corners, Color { ..color, lightness })
}

// The walls between two counterclockwise rings that have as many corners as each other.
pub fn walls(bottom: [Vector], top: [Vector], color: Color) -> List<Mark> {
  List.filled_by(bottom.size, i => {
    next = (i + 1) % bottom.size
    lit_face([bottom[i], bottom[next], top[next], top[i]], color)
  })
}

pub fn prism(bottom: [Vector], top: [Vector], color: Color) -> List<Mark> {
  walls(bottom, top, color) + [lit_face(top, color)]
}

pub fn block(base: [Vector], height: F64, color: Color) -> List<Mark> {
  prism(base, base.map(corner => corner.raised(height)), color)
}

pub fn cone(base: [Vector], tip: Vector, color: Color) -> List<Mark> {
  walls(base, List.filled(base.size, tip), color)
}

pub fn ring(center: Vector, radius: F64, corners: Size, twist: F64 = 0.0) -> List<Vector> {
  List.filled_by(corners, i => center + toward(twist + tau * F64(i) / F64(corners), radius))
}

pub fn rectangle(middle: Frame, length: F64, width: F64, up: F64 = 0.0) -> List<Vector> {
  signs = [(-0.5, -0.5), (0.5, -0.5), (0.5, 0.5), (-0.5, 0.5)]
  signs.map(((ahead, left)) => middle.place(ahead * length, left * width, up))
}

// A square window on each side of something that's `width` across.
pub fn windows(middle: Frame, ahead: F64, width: F64, sill: F64, color: Color) -> List<Mark> {
  pane = [(-0.7, 0.0), (0.7, 0.0), (0.7, 1.6), (-0.7, 1.6)]
  [1.0, -1.0].map(side => {
    Mark.face(
      pane.map(((along, up)) => middle.place(ahead + side * along, -side * width / 2.0, sill + up)),
      color,
    )
  })
}
