// The table, who is the clown of the piece.
import ../paint/lettering { Painted }
import ../paint/spot { Spot }
import ../physics/journey { Hop, cup_radius }
import ../physics/plane { Point, half_table }
import ../physics/wobble { Fold, Leg, Table, short_leg }
import ../story/figures { mm }
import ./camera { Camera }
import ./motion

const leg_length = 180.0
const apron = 40.0

// `gaze` is where its eyes look, from -1 for the left to 1 for the right. The top hides the back
// leg, so if that has the napkin, it's drawn in a frame at `inset`.
pub view Undercarriage(
  table: Table,
  camera: Camera,
  gaze: F64,
  inset: Spot,
  is_wincing: Bool = false,
) {
  (left, front, right) = (corner(camera, :left), corner(camera, :front), corner(camera, :right))

  <g class="inked">
    <path d="M-350 180 L0 -20 L350 180 L0 382 Z" fill="var(--ink)" stroke="none" opacity=".14"/>
    for leg in Leg.all {
      if leg == :back and table.fold_under(leg) is some(fold) {
        <BackLegInset middle={inset} fold={fold}>
          <TableLeg table={table} camera={camera} leg={leg}/>
        </BackLegInset>
      } else {
        <TableLeg table={table} camera={camera} leg={leg}/>
      }
    }
    <path
      d="M{left.pair()} v{apron} L{front.raised(-apron - 26.0).pair()} L{right.raised(-apron).pair()} v-{apron} Z"
      fill="var(--red)"
    />
    for side in [-1, 1] {
      <g transform="translate({front.pair()}) translate({side * 36} 12)">
        <circle r="19" fill="white"/>
        if is_wincing {
          <path d="M{side * 9} -8 L{side * -8} 1 L{side * 9} 8" fill="none" stroke-width="4"/>
        } else {
          <circle cx={gaze * 8.0} cy="-6" r="6" fill="var(--ink)"/>
        }
      </g>
    }
  </g>
}

fn corner(camera: Camera, leg: Leg, reach: Int = half_table) -> Spot {
  camera.see(leg.corner(reach))
}

// A leg lifts off the ground when its corner rises, and bows like rubber when it's pressed.
view TableLeg(table: Table, camera: Camera, leg: Leg) {
  top = corner(camera, leg, reach: 345)
  ground = corner(Camera {}, leg, reach: 345).raised(-leg_length)
  footing = table.fold_under(leg).map(fold => thickness(fold) + 14.0) else 8.0
  gap = if leg == table.loose_leg() { 22.0 } else { 0.0 }
  pressed = top.y - corner(motion.table_at_rest(table), leg, reach: 345).y - gap
  foot = ground.raised(footing + max(-pressed, 0.0))
  knee = top.toward(foot, 0.7).plus(Spot(max(pressed, 0.0) * 1.6, 0.0))
  bone = "M{top.pair()} Q{knee.pair()} {foot.pair()}"

  <ellipse
    cx={ground.x}
    cy={ground.y + 4.0}
    rx="22"
    ry="8"
    fill="var(--ink)"
    stroke="none"
    opacity=".35"
  />
  if table.fold_under(leg) is some(fold) {
    <g class="wedged" data-leg={leg.name} transform="translate({ground.pair()})">
      <FoldedNapkin fold={fold}/>
    </g>
  }
  <path class="leg" data-leg={leg.name} d={bone} fill="none" stroke-width="28"/>
  <path
    d={bone}
    fill="none"
    stroke-width="22"
    stroke={if leg == short_leg { "var(--red)" } else { "var(--dark-red)" }}
  />
}

view BackLegInset(middle: Spot, fold: Fold, children: view()) {
  <g class="inset" transform="translate({middle.pair()})">
    <rect x="-68" y="-92" width="136" height="194" rx="8" fill="#e3c9a8"/>
    <svg x="-68" y="-50" width="136" height="152" viewBox="-59 -106 118 132">children()</svg>
    <rect x="-68" y="-92" width="136" height="62" rx="8" fill="var(--navy)"/>
    <Painted words="Back leg" x={1.0} y={-74.0} size={18.0} face="white"/>
    <Painted words={mm(fold)} x={1.0} y={-47.0} size={18.0} face="var(--yellow)"/>
  </g>
}

// How thick a napkin is drawn.
fn thickness(fold: Fold) -> F64 { F64(fold) * 2.5 }

// It has a layer for every 2 mm.
pub view FoldedNapkin(fold: Fold) {
  top = -thickness(fold)

  <g class="inked" fill="white">
    <path d="M-44 {top} V0 L0 18 L44 0 V{top} L0 {top - 18.0} Z"/>
    for layer in 1..=fold / 2 {
      <path d="M-44 {F64(-layer) * thickness(2)} l44 18 l44 -18" fill="none" stroke-width="1.2"/>
    }
    <path d="M-26 {top} l26 10 l26 -10" fill="none" stroke="var(--turquoise)"/>
  </g>
}

// This and the Rings are drawn in the table's own millimeters.
pub view Tabletop() {
  <rect
    class="inked"
    x={-half_table}
    y={-half_table}
    width={2 * half_table}
    height={2 * half_table}
    fill="var(--tabletop)"
    vector-effect="non-scaling-stroke"
  />
  <path d="M-378 -378 H378 V378 H-378 Z" fill="none" stroke="#eec777" stroke-width="9"/>
}

// With a `strength` under 1, a ring has a finer line, smaller gaps and a paler stain.
pub view Rings(hops: List<Hop>, strength: F64 = 1.0) {
  // This cuts off the part of a ring that would hang over the edge.
  <svg x="-400" y="-400" width="800" height="800" viewBox="-400 -400 800 800">
    for hop in journey.trail(hops) key hop.slam.number {
      <Ring place={hop.from} strength={strength}/>
    }
  </svg>
}

view Ring(place: Point, strength: F64) {
  <circle
    class="ring"
    cx={place.x}
    cy={place.y}
    r={cup_radius * 2 / 3}
    fill="#a86830"
    fill-opacity={0.125 * strength}
    stroke="#7c4319"
    stroke-opacity=".6"
    stroke-width={4.0 * strength}
    stroke-linecap="round"
    stroke-dasharray="92 {7.0 * strength} 40 {12.0 * strength}"
    stroke-dashoffset={place.x * 7}
  />
}
