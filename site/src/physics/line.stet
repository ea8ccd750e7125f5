// Where each tile lies. The line grows both ways from the opening, doubles go crosswise, and each
// end turns a corner before it reaches the rim.
import ../dominoes/afternoon { Slam }
import ../dominoes/game { End }
import ../dominoes/tiles { Pips, Tile }
import ./plane { Point }

// A tile is two squares, and this is half the side of one.
pub const half_square = 18

const opening_place = Point(-40, 0)
const farthest_reach = 350

// `along` is a step of length 1 from the `first` half toward the `second`.
pub data Placed { key number: Int, middle: Point, along: Point, first: Pips, second: Pips }

pub const placed: List<Placed> = lay_out(afternoon.slams)

// One growing end of the line, where the last tile sticks out `half_width` to each side.
type Tip { place: Point, heading: Point, half_width: Int, pips: Pips }

fn lay_out(slams: [Slam]) -> List<Placed> {
  start = opening_place.plus(Point(0, half_square))
  var left = Tip { place: start, heading: Point(0, 1), half_width: 2 * half_square, pips: 6 }
  var right = Tip { ..left, heading: Point(0, -1) }
  var tiles = List<Placed>()
  for slam in slams {
    edit tip = if slam.end == :left { left } else { right }
    if tip.is_cramped(slam.tile) { tip.turn(slam.end) }
    tiles.push(tip.add(slam))
  }

  tiles
}

fn Tip.is_cramped(self, tile: Tile) -> Bool {
  not tile.is_double() and @place.dot(@heading) + 4 * half_square > farthest_reach
}

fn Tip.across(self) -> Point { Point(@heading.y, -@heading.x) }

// The next tile goes against the side of the last one's open half.
fn Tip.turn(edit self, end: End) {
  heading = @across().times(if end == :right { 1 } else { -1 })
  @place = @place.minus(@heading.times(half_square)).plus(heading.times(@half_width))
  @heading = heading
}

fn Tip.add(edit self, slam: Slam) -> Placed {
  is_double = slam.tile.is_double()
  half_length = @heading.times(if is_double { half_square } else { 2 * half_square })
  tile = Placed {
    number: slam.number,
    middle: @place.plus(half_length),
    along: if is_double { @across() } else { @heading },
    first: @pips,
    second: slam.tile.other_half(@pips),
  }

  @place = tile.middle.plus(half_length)
  @half_width = if is_double { 2 * half_square } else { half_square }
  @pips = tile.second
  tile
}
