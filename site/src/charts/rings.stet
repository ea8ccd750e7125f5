// The first chart. The tabletop lifts out of the street and turns to face the reader, first close
// up on the rings, and then whole, to show the line that it rocks on or the way that it leans.
import ../dominoes/players { Player }
import ../paint/easing { smooth }
import ../paint/lettering { Painted }
import ../paint/spot { Spot }
import ../physics/journey { Hop, cup_start }
import ../physics/plane { Point }
import ../physics/wobble { Leg, Table, short_leg, slam_spot }
import ../scene/camera { Camera }
import ../scene/faces { Head }
import ../scene/furniture { Rings, Tabletop }
import ../scene/motion
import ../story/figures { centimeters }
import ../story/inquiry { Inquiry }
import ../story/playhead { Playhead }
import ../story/script
import ../paint/domino { Domino }

const whole_table = Camera { across: 0.54, down: 0.54 }

// There's only room to label the hops that are this long.
const shortest_labeled_hop = 40

fn close_up(hops: [Hop]) -> Camera {
  overhead = Camera { across: 1.0, down: 1.0 }
  center = overhead.see(cup_start).toward(overhead.see(hops[hops.size - 1].to), 0.5)
  radius = hops.map(hop => overhead.see(hop.to).minus(center).length()).max()
    else panic("the cup has moved")

  // A short trail fills less of the frame, since its rings and the ruler are enlarged with it.
  zoom = min(380.0 / radius, 480.0 / (radius + 72.0))
  Camera { across: zoom, down: zoom, middle: center.times(-zoom) }
}

// Rings that are under 2 cm apart on average are drawn more lightly, or they'd merge into a lump.
fn ring_strength(inquiry: Inquiry) -> F64 {
  average_hop = F64(inquiry.distance()) / F64(journey.trail(inquiry.hops).size)
  min(average_hop / 20.0, 1.0)
}

pub view RingChart(inquiry: Inquiry, now: Playhead) {
  live lifted = smooth(script.through(inquiry, now, :trail, 0, 400))
  live widened = smooth(script.through(inquiry, now, :stance, 0, 350))
  live camera = motion.table_at_rest(inquiry.table)
    .toward(close_up(inquiry.hops), @lifted)
    .toward(whole_table, @widened)

  if @lifted == 0.0 { return }
  <g class="ring-chart" opacity={min(@lifted * 3.0, 1.0)}>
    <path d="M-30000 -1500 H30000 V1500 H-30000 Z" fill="var(--pink)"/>
    <g transform={@camera.matrix()}>
      <rect x="-416" y="-416" width="832" height="832" rx="14" fill="var(--red)"/>
      <Tabletop/>
      <Rings hops={inquiry.hops} strength={ring_strength(inquiry)}/>
    </g>
    <g opacity={script.through(inquiry, now, :trail, 300, 460)}>
      <Strokes hops={inquiry.hops} camera={@camera}/>
      <g opacity={1.0 - @widened}><TrailLabels inquiry={inquiry} camera={@camera}/></g>
      <Ruler camera={@camera}/>
    </g>
    if @widened > 0.0 {
      <g opacity={@widened}><Stance table={inquiry.table} camera={@camera}/></g>
    }
  </g>
}

view Strokes(hops: List<Hop>, camera: Camera) {
  // Close up, a stroke stops getting wider, or a tiny hop would be a blot.
  weight = min(camera.across, 1.5)

  // A stroke's ends are cut square, since round ones would add to its length. The short hops are
  // drawn last, so that a long one can't hide them.
  for hop in journey.trail(hops).sorted_by(other => -other.length) key hop.slam.number {
    stroke = "M{camera.see(hop.from).pair()} L{camera.see(hop.to).pair()}"
    <g class="by-{hop.slam.player.name}">
      <path d={stroke} stroke="var(--paper)" stroke-width={weight * 15.0}/>
      <path
        class="hop"
        data-tile={hop.slam.number}
        d={stroke}
        stroke="var(--own)"
        stroke-width={weight * 11.0}
      />
    </g>
  }
}

data Label { hop: Hop, anchor: Spot, place: Spot }

// The labels go on alternate sides of the trail, and move outward until they're clear of the
// others.
fn place_labels(hops: [Hop], camera: Camera, onward: Spot) -> List<Label> {
  var labels = List<Label>()
  for i, hop in hops.filter(other => other.length >= shortest_labeled_hop) {
    anchor = camera.see(hop.from).toward(camera.see(hop.to), 0.5)
    outward = onward.rotated(if i % 2 == 0 { 90.0 } else { -90.0 })
    var place = anchor.plus(outward.times(190.0))
    while labels.any(
      other => (other.place.x - place.x).abs() < 118.0 and (other.place.y - place.y).abs() < 86.0
    ) {
      place = place.plus(outward.times(10.0))
    }

    labels.push(Label { hop, anchor, place })
  }

  labels
}

// Each long hop is labeled with the tile that caused it.
view TrailLabels(inquiry: Inquiry, camera: Camera) {
  (start, end) = (camera.see(cup_start), camera.see(inquiry.last_hop().to))
  onward = end.minus(start).times(1.0 / end.minus(start).length())

  for label in place_labels(inquiry.hops, camera, onward).reversed() key label.hop.slam.number {
    hop = label.hop
    <g class="by-{hop.slam.player.name}">
      <path d="M{label.anchor.pair()} L{label.place.pair()}" stroke="var(--own)" stroke-width="2"/>
      <g class="hop-label" transform="translate({label.place.pair()})">
        <rect x="-56" y="-40" width="112" height="80" rx="9" fill="var(--own)"/>
        <g transform="translate(0 -15)">
          <Domino first={hop.slam.tile.high} second={hop.slam.tile.low}/>
        </g>
        <text y="30" text-anchor="middle" font-size="25" style.fill="white">
          {centimeters(hop.length)}
        </text>
      </g>
    </g>
  }

  // The close-up leaves room for a flag above or below a trail's end, but not beside it.
  <Flag at={start} label={start.raised(80.0)} words="Start"/>
  <Flag
    at={end}
    label={end.raised(-80.0)}
    words={if inquiry.ending() is :spilled(_) { "Over!" } else { "Safe" }}
  />
}

// Its pole has no dot at the foot, which would hide a short first or last hop.
view Flag(at: Spot, label: Spot, words: Str) {
  <g class="flag inked">
    <path d="M{at.pair()} L{label.pair()}"/>
    <rect
      x={label.x - 78.0}
      y={label.y - 25.0}
      width="156"
      height="50"
      rx="8"
      fill="var(--yellow)"
    />
  </g>
  <Painted words={words} x={label.x} y={label.y} size={27.0} face="var(--ink)"/>
}

view Ruler(camera: Camera) {
  length = camera.see(Point(100, 0)).minus(camera.middle).length()

  <path
    class="ruler inked"
    d="M-450 -420 v14 h{length.to_fixed(1)} v-14"
    fill="none"
    style.--line="5"
  />
  <Painted words="10 cm" x={length / 2.0 - 450.0} y={-374.0} size={26.0} face="var(--ink)"/>
}

view Stance(table: Table, camera: Camera) {
  short = camera.see(short_leg.corner(400))

  <Painted words="Short leg" x={short.x + 190.0} y={short.y} size={28.0} face="var(--ink)"/>
  if table.hinge() is some((one, other)) {
    <Seesaw table={table} one={one} other={other} camera={camera}/>
  } else if table.lean() is some(low) {
    <Slope low={low} camera={camera}/>
  }
}

// An arrow that points at the lowest corner.
view Slope(low: Leg, camera: Camera) {
  tip = camera.see(low.corner(350))
  way = tip.minus(camera.middle)
  label = camera.see(low.corner(170))

  <path
    class="downhill inked"
    d="M0 0 L-70 -56 V-22 H-160 V22 H-70 V56 Z"
    transform="translate({tip.pair()}) rotate({way.y.atan2(way.x).to_degrees().to_fixed(0)})"
    fill="var(--yellow)"
  />
  <Painted words="Downhill" x={label.x} y={label.y} size={32.0} face="var(--ink)"/>
}

view Seesaw(table: Table, one: Leg, other: Leg, camera: Camera) {
  (from, to) = (camera.see(one.corner(450)), camera.see(other.corner(450)))

  <path
    class="hinge inked"
    d="M{from.pair()} L{to.pair()}"
    stroke-dasharray="18 16"
    style.--line="6"
  />
  for player in Player.all {
    spot = camera.see(slam_spot(player))
    foot = if one == :left { Spot(spot.x, from.y) } else { Spot(from.x, spot.y) }
    tag = name_tag(player)
    <g class="leverage by-{player.name}">
      <path d="M{spot.pair()} L{tag.pair()}" stroke="var(--own)" stroke-width="2"/>
      <path
        d="M{spot.pair()} L{foot.pair()}"
        stroke="var(--own)"
        stroke-width="7"
        stroke-dasharray="0 13"
        stroke-linecap="round"
      />
      <circle class="inked" cx={spot.x} cy={spot.y} r="17" fill="var(--own)"/>
      <g transform="translate({tag.pair()})">
        <rect class="inked" x="-112" y="-10" width="224" height="88" rx="10" fill="var(--own)"/>
        <g class="inked" transform="translate(0 -52) scale({-tag.x.sign()} 1)">
          <Head player={player} mood={:calm}/>
        </g>
        <Painted
          words={centimeters(table.leverage(player))}
          x={0.0}
          y={24.0}
          size={30.0}
          face="white"
        />
        <text y="68" text-anchor="middle" font-size="24" style.fill="white">"from the line"</text>
      </g>
    </g>
  }
}

table name_tag(player: Player) -> Spot {
  :tata    => Spot(370.0, -310.0)
  :ramon   => Spot(-370.0, -220.0)
  :yesenia => Spot(-370.0, 300.0)
  :fello   => Spot(370.0, 300.0)
}
