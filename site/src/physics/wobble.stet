// A table with one short leg, and what a slam on it does to a cup. It's a toy, with constants that
// were chosen to make a good story.
import ../dominoes/players { Player }
import ./plane { Point }

pub table Leg | x: Int | y: Int {
  front       | 1      | 1
  right       | 1      | -1
  back        | -1     | -1
  left        | -1     | 1
}

// The place over this leg that's `reach` from the middle along both edges.
pub fn Leg.corner(self, reach: Int) -> Point { Point(@x, @y).times(reach) }

pub const short_leg = Leg.front

// In millimeters.
pub const shortfall = 4

// How many millimeters thick the napkin is folded.
pub type Fold = Int where it == 2 or it == 4 or it == 6 or it == 12

pub const folds: List<Fold> = [2, 4, 6, 12]
pub const first_fold: Fold = 12

pub data Napkin { leg: Leg, fold: Fold }

pub fn Napkin.new(leg: Leg, fold: Fold) -> Napkin { Napkin { leg, fold } }

// It takes this many newton-millimeters to tip the top by a hundredth of a millimeter.
const stiffness = 90

// The larger these are, the less the cup is moved by a dip and by a slope.
const dip_drag = 1500
const slope_drag = 500

// Each player slams a tile on a favorite spot, and then slides it to the line.
pub table slam_spot(player: Player) -> Point {
  :tata    => Point(120, -300)
  :ramon   => Point(-190, 170)
  :yesenia => Point(40, 230)
  :fello   => Point(260, 90)
}

pub data Table { napkin: Napkin?, missing: Int = shortfall }

pub fn Table.fold_under(self, leg: Leg) -> Fold? {
  if @napkin is some(napkin) and napkin.leg == leg { napkin.fold } else { none }
}

// How much taller than a sound leg this one stands.
pub fn Table.height(self, leg: Leg) -> Int {
  (@fold_under(leg) else 0) - (if leg == short_leg { @missing } else { 0 })
}

fn Table.twist(self) -> Int {
  @height(:front) + @height(:back) - @height(:left) - @height(:right)
}

// The gap under whichever leg is off the ground, in millimeters.
pub fn Table.wobble(self) -> Int { @twist().abs() }

// A table that wobbles stands on its taller pair of opposite legs, and rocks on the line between
// them.
pub fn Table.hinge(self) -> (Leg, Leg)? {
  claim (result is none) == (@wobble() == 0)
  claim if result is some((one, other)) { one.x == -other.x and one.y == -other.y }
  claim if result is some((one, other)) {
    2 * (@height(one) + @height(other)) > Leg.all.sum(leg => @height(leg))
  }

  if @twist() == 0 { return none }
  if @twist() > 0 { (:front, :back) } else { (:left, :right) }
}

// At rest, the shorter of the other two legs is in the air. If they're equal, either could be.
pub fn Table.loose_leg(self) -> Leg? {
  claim (result is none) == (@wobble() == 0)
  claim if @hinge() is some((one, other)) { result != one and result != other }

  (one, other) = try @hinge()
  Leg.all.filter(leg => leg != one and leg != other).min_by(leg => @height(leg))
}

// How far a spot is from the hinge, which is a diagonal. The sign tells the two sides apart.
pub fn Table.lever(self, spot: Point) -> Int {
  // It's measured from the line that the captions name, so a slam on that line is wasted.
  claim if @hinge() is some((leg, _)) and spot.x * leg.y == spot.y * leg.x { result == 0 }

  (if @twist() > 0 { spot.x - spot.y } else { spot.x + spot.y }) * 707 / 1000
}

pub fn Table.leverage(self, player: Player) -> Int { @lever(slam_spot(player)).abs() }

// This points downhill, and is longer when the slope is steeper.
pub fn Table.downhill(self) -> Point {
  Point(-Leg.all.sum(leg => leg.x * @height(leg)), -Leg.all.sum(leg => leg.y * @height(leg)))
}

// The leg that's farthest downhill, or none if the top is level.
pub fn Table.lean(self) -> Leg? {
  if @downhill() == Point(0, 0) { return none }
  Leg.all.max_by(leg => leg.corner(1).dot(@downhill()))
}

// How far a slam tips the top, in hundredths of a millimeter. It stops when the loose leg lands.
pub fn Table.dip(self, player: Player, force: Int) -> Int {
  // A table with no wobble doesn't tip.
  claim if @wobble() == 0 and force >= 0 { result == 0 }

  min(100 * @wobble(), force * @leverage(player) / stiffness)
}

// The cup hops toward the side that dips, and rattles a little way downhill.
pub fn Table.shove(self, player: Player, force: Int) -> Point {
  // With four equal legs, nobody could have moved the cup.
  claim if @napkin is none and @missing == 0 and force >= 0 { result == Point(0, 0) }

  toward_slam = slam_spot(player).times(@dip(player, force), over: dip_drag)
  toward_slam.plus(@downhill().times(force, over: slope_drag))
}

// At 12 mm, the napkin is too thick to cure the wobble.
claim every leg: Leg { Table { napkin: Napkin(leg, 12) }.wobble() > 0 }
