// A point or a step on the sand. x runs right and y runs down, and a sign is two units wide.
pub data Vector { x: F64 = 0.0, y: F64 = 0.0 }
pub Vector is vector

pub fn Vector.new(x: F64, y: F64) -> Vector { Vector { x, y } }

// A step of one unit. Angles are in radians, clockwise from the right.
pub fn Vector.toward(angle: F64) -> Vector { Vector(angle.cos(), angle.sin()) }

pub fn Vector.angle(self) -> F64 { @y.atan2(@x) }
pub fn Vector.length(self) -> F64 { (@x * @x + @y * @y).sqrt() }
pub fn Vector.distance_to(self, other: Vector) -> F64 { (other - self).length() }

// The point as it's written in SVG path data.
pub fn Vector.pair(self) -> Text { "{@x.to_fixed(3)} {@y.to_fixed(3)}" }
