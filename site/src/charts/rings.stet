// The first chart. The tabletop lifts out of the street and turns to face the reader, first close
// up on the rings, and then whole, to show the line that it rocks on or the way that it leans.
import ../paint/easing { smooth }
import ../paint/lettering { Painted }
import ../physics/journey { Hop, cup_start }
import ../physics/plane { Point }
import ../scene/camera { Camera }
import ../scene/furniture { Rings, Tabletop }
import ../scene/motion
import ../story/inquiry { Inquiry }
import ../story/playhead { Playhead }
import ../story/script
import ./stance { Stance }
import ./trail_labels { TrailLabels }

const whole_table = Camera { across: 0.54, down: 0.54 }

fn close_up(hops: [Hop]) -> Camera {
  overhead = Camera { across: 1.0, down: 1.0 }
  center = overhead.see(cup_start).toward(overhead.see(hops[hops.size - 1].to), 0.5)
  radius = hops.map(hop => overhead.see(hop.to).minus(center).length()).max()
    else panic("the cup has moved")

  // A short trail fills less of the frame, since its rings and the ruler are enlarged with it.
  zoom = min(380.0 / radius, 480.0 / (radius + 72.0))
  Camera { across: zoom, down: zoom, middle: center.times(-zoom) }
}

// Rings that are under 2 cm apart on average are drawn more lightly, or they'd merge into a lump.
fn ring_strength(inquiry: Inquiry) -> F64 {
  average_hop = F64(inquiry.distance()) / F64(journey.trail(inquiry.hops).size)
  min(average_hop / 20.0, 1.0)
}

pub view RingChart(inquiry: Inquiry, now: Playhead) {
  live lifted = smooth(script.through(inquiry, now, :trail, 0, 400))
  live widened = smooth(script.through(inquiry, now, :stance, 0, 350))
  live camera = motion.table_at_rest(inquiry.table)
    .toward(close_up(inquiry.hops), @lifted)
    .toward(whole_table, @widened)

  if @lifted == 0.0 { return }
  <g class="ring-chart" opacity={min(@lifted * 3.0, 1.0)}>
    <path d="M-30000 -1500 H30000 V1500 H-30000 Z" fill="var(--pink)"/>
    <g transform={@camera.matrix()}>
      <rect x="-416" y="-416" width="832" height="832" rx="14" fill="var(--red)"/>
      <Tabletop/>
      <Rings hops={inquiry.hops} strength={ring_strength(inquiry)}/>
    </g>
    <g opacity={script.through(inquiry, now, :trail, 300, 460)}>
      <Strokes hops={inquiry.hops} camera={@camera}/>
      <g opacity={1.0 - @widened}><TrailLabels inquiry={inquiry} camera={@camera}/></g>
      <Ruler camera={@camera}/>
    </g>
    if @widened > 0.0 {
      <g opacity={@widened}><Stance table={inquiry.table} camera={@camera}/></g>
    }
  </g>
}

view Strokes(hops: List<Hop>, camera: Camera) {
  // Close up, a stroke stops getting wider, or a tiny hop would be a blot.
  weight = min(camera.across, 1.5)

  // A stroke's ends are cut square, since round ones would add to its length. The short hops are
  // drawn last, so that a long one can't hide them.
  for hop in journey.trail(hops).sorted_by(other => -other.length) key hop.slam.number {
    stroke = "M{camera.see(hop.from).pair()} L{camera.see(hop.to).pair()}"
    <g class="by-{hop.slam.player.name}">
      <path d={stroke} stroke="var(--paper)" stroke-width={weight * 15.0}/>
      <path
        class="hop"
        data-tile={hop.slam.number}
        d={stroke}
        stroke="var(--own)"
        stroke-width={weight * 11.0}
      />
    </g>
  }
}

view Ruler(camera: Camera) {
  length = camera.see(Point(100, 0)).minus(camera.middle).length()

  <path
    class="ruler inked"
    d="M-450 -420 v14 h{length.to_fixed(1)} v-14"
    fill="none"
    style.--line="5"
  />
  <Painted words="10 cm" x={length / 2.0 - 450.0} y={-374.0} size={26.0} face="var(--ink)"/>
}
