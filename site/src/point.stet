// A place or a direction in the plane, with y pointing up. Points multiply as complex numbers do,
// which turns and shrinks a copy of the drawing in one step.
pub data Point { x: F64 = 0.0, y: F64 = 0.0 }
pub Point is vector

pub fn Point.at_angle(radians: F64) -> Point { Point { x: radians.cos(), y: radians.sin() } }

pub fn Point.times(self, other: Point) -> Point {
  Point { x: @x * other.x - @y * other.y, y: @x * other.y + @y * other.x }
}

pub fn Point.over(self, other: Point) -> Point {
  self * Point { x: other.x, y: -other.y } / (other.x * other.x + other.y * other.y)
}

pub fn Point.length(self) -> F64 { (@x * @x + @y * @y).sqrt() }
