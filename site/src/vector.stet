// A place or an offset in centimeters, with x to the east, y to the north and z upward.
pub data Vector { x: F64 = 0.0, y: F64 = 0.0, z: F64 = 0.0 }
pub Vector is vector

// A level offset, at an angle in radians to the left of east.
pub fn toward(angle: F64, length: F64) -> Vector {
  Vector { x: angle.cos() * length, y: angle.sin() * length }
}

// How far apart two places are when they're seen from above.
pub fn Vector.distance(self, other: Vector) -> F64 { (@x - other.x).hypot(@y - other.y) }

pub fn Vector.raised(self, height: F64) -> Vector { Vector { ..self, z: @z + height } }
pub fn Vector.dot(self, other: Vector) -> F64 { @x * other.x + @y * other.y + @z * other.z }

pub fn Vector.cross(self, other: Vector) -> Vector {
  Vector {
    x: @y * other.z - @z * other.y,
    y: @z * other.x - @x * other.z,
    z: @x * other.y - @y * other.x,
  }
}
