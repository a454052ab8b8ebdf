import ./compass { Point, pace }

// A position in paces, or a velocity in paces a second, with y pointing down.
pub data Vector { x: F64 = 0.0, y: F64 = 0.0 }
pub Vector is vector

pub fn Vector.from_point(point: Point) -> Vector {
  Vector { x: F64(point.x), y: F64(point.y) } / F64(pace)
}

// One pace, at this many degrees clockwise from straight up.
pub fn Vector.from_degrees(degrees: F64) -> Vector {
  Vector { x: degrees.to_radians().sin(), y: -degrees.to_radians().cos() }
}

pub fn Vector.degrees(self) -> F64 { @x.atan2(-@y).to_degrees().floor_mod(360.0) }
pub fn Vector.length(self) -> F64 { @dot(self).sqrt() }
pub fn Vector.dot(self, other: Vector) -> F64 { @x * other.x + @y * other.y }

// It's positive if `other` points clockwise from this.
pub fn Vector.cross(self, other: Vector) -> F64 { @x * other.y - @y * other.x }

pub fn Vector.nearest_on_line(self, from: Vector, to: Vector) -> Vector {
  along = to - from
  from + along * ((self - from).dot(along) / along.dot(along)).clamp(0.0, 1.0)
}
