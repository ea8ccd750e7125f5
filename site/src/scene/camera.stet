// Takes places on the tabletop to places in the drawing.
import ../paint/easing { mix }
import ../paint/spot { Spot }
import ../physics/plane { Point }

// `across` and `down` are the drawing's units for a millimeter along either edge, so they're equal
// in a view from overhead. `tilt` is how far the top sinks for each millimeter of x and of y.
pub data Camera {
  across: F64 = 0.46,
  down: F64 = 0.265,
  middle: Spot = Spot(0.0, 0.0),
  tilt: Spot = Spot(0.0, 0.0),
}

pub fn flat(place: Point) -> Spot { Spot(F64(place.x), F64(place.y)) }

pub fn Camera.see(self, place: Point) -> Spot {
  @middle.plus(@x_axis().times(F64(place.x))).plus(@y_axis().times(F64(place.y)))
}

// The same as `see`, for a group that's drawn in the table's own millimeters.
pub fn Camera.matrix(self) -> Text {
  (x, y) = (@x_axis(), @y_axis())
  "matrix({x.x} {x.y} {y.x} {y.y} {@middle.pair()})"
}

pub fn Camera.toward(self, other: Camera, share: F64) -> Camera {
  Camera {
    across: mix(@across, other.across, share),
    down: mix(@down, other.down, share),
    middle: @middle.toward(other.middle, share),
    tilt: @tilt.toward(other.tilt, share),
  }
}

fn Camera.x_axis(self) -> Spot { Spot(@across, @down + @tilt.x) }

fn Camera.y_axis(self) -> Spot { Spot(-@across, @down + @tilt.y) }
