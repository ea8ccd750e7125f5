import ./easing { mix }

// A place in a drawing.
pub data Spot { x: F64, y: F64 }

pub fn Spot.new(x: F64, y: F64) -> Spot { Spot { x, y } }

pub fn Spot.plus(self, other: Spot) -> Spot { Spot(@x + other.x, @y + other.y) }

pub fn Spot.minus(self, other: Spot) -> Spot { Spot(@x - other.x, @y - other.y) }

pub fn Spot.times(self, factor: F64) -> Spot { Spot(@x * factor, @y * factor) }

pub fn Spot.raised(self, height: F64) -> Spot { Spot(@x, @y - height) }

pub fn Spot.length(self) -> F64 { @x.hypot(@y) }

pub fn Spot.toward(self, other: Spot, share: F64) -> Spot {
  Spot(mix(@x, other.x, share), mix(@y, other.y, share))
}

// Clockwise about the origin.
pub fn Spot.rotated(self, degrees: F64) -> Spot {
  (sin, cos) = (degrees.to_radians().sin(), degrees.to_radians().cos())
  Spot(@x * cos - @y * sin, @x * sin + @y * cos)
}

// As it's written in a path or a transform.
pub fn Spot.pair(self) -> Text { "{@x.to_fixed(1)} {@y.to_fixed(1)}" }
