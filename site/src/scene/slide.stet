// How a tile gets from where it was slammed to its place in the line.
import ../paint/easing { smooth }
import ../paint/spot { Spot }
import ../physics/journey { Hop }
import ../physics/line
import ../physics/wobble { slam_spot }
import ../story/playhead { Playhead }
import ../story/script { joining }
import ./camera { flat }

// The middle of the tile that caused this hop, in the table's own millimeters.
pub fn middle(hop: Hop, now: Playhead) -> Spot {
  (start, end) = (flat(slam_spot(hop.slam.player)), flat(line.placed[hop.slam.number - 1].middle))
  start.toward(end, smooth(now.through(now.step(), 540, joining)))
}
