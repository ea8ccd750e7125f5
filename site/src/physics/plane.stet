// Places on the tabletop, in whole millimeters from its middle. The table is seen from a corner:
// x runs toward Don Fello, on the near right, and y toward Yesenia, on the near left.

pub const half_table = 400

pub data Point { x: Int, y: Int }

pub fn Point.new(x: Int, y: Int) -> Point { Point { x, y } }

pub fn Point.plus(self, other: Point) -> Point {
  claim result.x == @x + other.x and result.y == @y + other.y

  Point(@x + other.x, @y + other.y)
}

pub fn Point.minus(self, other: Point) -> Point {
  claim result.x == @x - other.x and result.y == @y - other.y

  Point(@x - other.x, @y - other.y)
}

pub fn Point.times(self, factor: Int, over: Int = 1) -> Point {
  Point(@x * factor / over, @y * factor / over)
}

pub fn Point.dot(self, other: Point) -> Int { @x * other.x + @y * other.y }

pub fn Point.length(self) -> Size {
  // It's within half a millimeter of the true length. Each side is doubled and squared.
  claim 4 * (@x * @x + @y * @y) < (2 * result + 1) * (2 * result + 1)
  claim result == 0 or (2 * result - 1) * (2 * result - 1) <= 4 * (@x * @x + @y * @y)

  // However small a step is, it isn't rounded away.
  claim (result == 0) == (@x == 0 and @y == 0)

  ((4 * @dot(self)).isqrt() + 1) / 2
}

// How far it is to the nearest edge. This is negative beyond the edge.
pub fn Point.margin(self) -> Int { half_table - max(@x.abs(), @y.abs()) }

pub fn Point.is_on_table(self) -> Bool {
  claim result == (-400 <= @x <= 400 and -400 <= @y <= 400)

  @margin() >= 0
}
