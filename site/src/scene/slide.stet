// How a tile gets from where it was slammed to its place in the line.
import ../paint/easing { mix, smooth }
import ../paint/spot { Spot }
import ../physics/journey { Hop }
import ../physics/line
import ../physics/wobble { slam_spot }
import ../story/playhead { Playhead }
import ../story/script { joining }
import ./camera { flat }

// A tile goes around if sliding straight would bring its middle this near the cup's.
const berth = 100.0

// A tile's middle goes no farther out than this. It runs along the rim rather than swing over it.
const rim = 360.0

// The middle of the tile that caused this hop, in the table's own millimeters.
pub fn middle(hop: Hop, now: Playhead) -> Spot {
  (start, end) = (flat(slam_spot(hop.slam.player)), flat(line.placed[hop.slam.number - 1].middle))
  share = smooth(now.through(now.step(), 540, joining))
  cup = flat(hop.to)
  (from, to) = (start.minus(cup), end.minus(cup))

  // Near the rim, going around could be a tighter squeeze than going straight.
  room = rim - max(cup.x.abs(), cup.y.abs())
  if passes_within(min(berth, room), from, to) {
    swung = cup.plus(around(from, to, share))
    Spot(swung.x.clamp(-rim, rim), swung.y.clamp(-rim, rim))
  } else {
    start.toward(end, share)
  }
}

// From here on, places are measured from the cup.
fn passes_within(distance: F64, from: Spot, to: Spot) -> Bool {
  way = to.minus(from)
  nearest = -(from.x * way.x + from.y * way.y) / way.length().powi(2)
  0.0 < nearest < 1.0 and from.toward(to, nearest).length() < distance
}

// This is a spiral, so it's never nearer the cup than at one of its ends. It takes the reader's
// side, since a tile that went behind the cup would seem to go through it.
fn around(from: Spot, to: Spot, share: F64) -> Spot {
  turn = (bearing(to) - bearing(from)) * share

  // It widens late, or a long slide would swing off the table.
  from.rotated(turn).times(mix(1.0, to.length() / from.length(), share.powi(3)))
}

// In degrees from -180 to 180, where 0 is toward the reader.
fn bearing(place: Spot) -> F64 { (place.y - place.x).atan2(place.x + place.y).to_degrees() }
