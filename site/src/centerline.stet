// The line that the middle of the track follows between its joints. These numbers are rounded, so
// they have no part in deciding whether a circuit closes.
import math { pi }
import ./pieces { Piece }
import ./pose { Pose }
import ./vector { Vector, toward }

const curve_radius = 20.0

// The height of one step, in centimeters.
pub const step = 6.0

// A place on the track, and the angle in radians that a train there faces. A car that's tipped
// up rises by `slope` for each centimeter of its length.
pub data Frame { at: Vector, angle: F64 = 0.0, slope: F64 = 0.0 }

// A place as the driver of that train would give it.
pub fn Frame.place(self, ahead: F64, left: F64, up: F64 = 0.0) -> Vector {
  @at + toward(@angle, ahead) + toward(@angle + pi / 2.0, left) + Vector { z: up + @slope * ahead }
}

pub fn frame_of(joint: Pose) -> Frame {
  at = Vector { x: joint.at.x().cm(), y: joint.at.y().cm(), z: F64(joint.height) * step }
  Frame { at, angle: F64(joint.heading) * pi / 4.0 }
}

// How long a piece is when it's seen from above.
pub table length(piece: Piece) -> F64 {
  :left or :right => curve_radius * pi / 4.0
  :short          => 10.0
  else            => 20.0
}

// The frame that's a share of the way, from 0 to 1, along a piece.
pub fn along(from: Pose, piece: Piece, share: F64) -> Frame {
  joint = frame_of(from)
  climb = F64(piece.rise) * step * share
  if piece.turn == 0 {
    return Frame { ..joint, at: joint.place(length(piece) * share, 0.0, climb) }
  }

  (arc, side) = (share * pi / 4.0, F64(piece.turn))
  at = joint.place(curve_radius * arc.sin(), side * curve_radius * (1.0 - arc.cos()), climb)
  Frame { at, angle: joint.angle + side * arc }
}
