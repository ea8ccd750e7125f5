// The labels on Exhibit A's close-up: one for each long hop, and a flag at each end of the trail.
import ../paint/domino { Domino }
import ../paint/lettering { Painted }
import ../paint/spot { Spot }
import ../physics/journey { Hop, cup_start }
import ../scene/camera { Camera }
import ../story/figures { centimeters }
import ../story/inquiry { Inquiry }

// There's only room to label the hops that are this long.
const shortest_labeled_hop = 40

const label_width = 112.0
const label_height = 80.0
const label_gap = 6.0

data Label { hop: Hop, anchor: Spot, place: Spot }

// Whether labels with these middles would have less than the gap between their boxes.
fn are_crowded(one: Spot, other: Spot) -> Bool {
  apart = one.minus(other)
  apart.x.abs() < label_width + label_gap and apart.y.abs() < label_height + label_gap
}

// The labels go on alternate sides of the trail, and move outward until they're clear of the
// others.
fn place_labels(hops: [Hop], camera: Camera, onward: Spot) -> List<Label> {
  var labels = List<Label>()
  for i, hop in hops.filter(other => other.length >= shortest_labeled_hop) {
    anchor = camera.see(hop.from).toward(camera.see(hop.to), 0.5)
    outward = onward.rotated(if i % 2 == 0 { 90.0 } else { -90.0 })
    var place = anchor.plus(outward.times(190.0))
    while labels.any(other => are_crowded(other.place, place)) {
      place = place.plus(outward.times(10.0))
    }

    labels.push(Label { hop, anchor, place })
  }

  labels
}

// Each long hop is labeled with the tile that caused it.
pub view TrailLabels(inquiry: Inquiry, camera: Camera) {
  (start, end) = (camera.see(cup_start), camera.see(inquiry.last_hop().to))
  onward = end.minus(start).times(1.0 / end.minus(start).length())

  for label in place_labels(inquiry.hops, camera, onward).reversed() key label.hop.slam.number {
    hop = label.hop
    <g class="by-{hop.slam.player.name}">
      <path d="M{label.anchor.pair()} L{label.place.pair()}" stroke="var(--own)" stroke-width="2"/>
      <g class="hop-label" transform="translate({label.place.pair()})">
        <rect
          x={-label_width / 2.0}
          y={-label_height / 2.0}
          width={label_width}
          height={label_height}
          rx="9"
          fill="var(--own)"
        />
        <g transform="translate(0 -15)">
          <Domino first={hop.slam.tile.high} second={hop.slam.tile.low}/>
        </g>
        <text y="30" text-anchor="middle" font-size="25" style.fill="white">
          {centimeters(hop.length)}
        </text>
      </g>
    </g>
  }

  // The close-up leaves room for a flag above or below a trail's end, but not beside it.
  <Flag at={start} label={start.raised(80.0)} words="Start"/>
  <Flag
    at={end}
    label={end.raised(-80.0)}
    words={if inquiry.ending() is :spilled(_) { "Over!" } else { "Safe" }}
  />
}

// Its pole has no dot at the foot, which would hide a short first or last hop.
view Flag(at: Spot, label: Spot, words: Str) {
  <g class="flag inked">
    <path d="M{at.pair()} L{label.pair()}"/>
    <rect
      x={label.x - 78.0}
      y={label.y - 25.0}
      width="156"
      height="50"
      rx="8"
      fill="var(--yellow)"
    />
  </g>
  <Painted words={words} x={label.x} y={label.y} size={27.0} face="var(--ink)"/>
}
