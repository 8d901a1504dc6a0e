// A place or an offset in centimeters, with x to the east, y to the north and z upward.
pub data Vector { x: F64 = 0.0, y: F64 = 0.0, z: F64 = 0.0 }
pub Vector is vector

// A level offset, at an angle in radians to the left of east.
pub fn toward(angle: F64, length: F64) -> Vector {
  Vector { x: angle.cos() * length, y: angle.sin() * length }
}

// How far apart two places are when they're seen from above.
pub fn Vector.distance(self, other: Vector) -> F64 { (@x - other.x).hypot(@y - other.y) }
