// Exhibit D has two rows of columns, a tile to each: how hard it was slammed, and how much table it
// left the cup. A spilled story's picks out the last tile, and a saved story's the closest call.
import ../dominoes/afternoon { Slam }
import ../paint/cup { Cup }
import ../paint/domino { Domino }
import ../paint/lettering { Painted }
import ../physics/journey { Hop }
import ../story/figures { centimeters, mm, numbered }
import ../story/findings
import ../story/inquiry { Inquiry }

const force_floor = 210.0
const margin_floor = 420.0

// A newton and a millimeter are both drawn this tall.
const scale = 0.35

// How far apart the columns are.
fn pitch(inquiry: Inquiry) -> F64 { 450.0 / F64(inquiry.hops.size) }

pub view SpilledChart(inquiry: Inquiry) {
  <Sheet>
    <AllColumns inquiry={inquiry}/>
    <SpilledCallout last={inquiry.last_hop()}/>
  </Sheet>
}

// The callout comes first here, since its band goes behind the columns.
pub view SavedChart(inquiry: Inquiry, closest: Hop) {
  <Sheet>
    <SavedCallout closest={closest} width={pitch(inquiry)}/>
    <AllColumns inquiry={inquiry}/>
  </Sheet>
}

view Sheet(children: view()) {
  <svg
    viewBox="0 0 640 460"
    font-size="19"
    role="img"
    aria-label="The force of each tile, and how far from the edge it left the cup"
  >
    <Painted words="Force in newtons" x={126.0} y={32.0} size={17.0} face="var(--navy)"/>
    <Painted words="Centimeters to the edge" x={176.0} y={262.0} size={17.0} face="var(--navy)"/>
    children()
  </svg>
}

view AllColumns(inquiry: Inquiry) {
  for level in [0, 100, 200, 300] {
    <Gridline y={force_floor - F64(level) * scale} label={level}/>
    <Gridline y={margin_floor - F64(level) * scale} label={level / 10}/>
  }
  for i, hop in inquiry.hops key i {
    <g
      class="tile-columns by-{hop.slam.player.name}"
      transform="translate({60.0 + F64(i) * pitch(inquiry)} 0)"
    >
      <Columns hop={hop} width={pitch(inquiry) - 4.0}/>
    </g>
  }
  <text x="60" y="448">{numbered("Tile", 1)}</text>
  <text x="506" y="448" text-anchor="end">{numbered("Tile", inquiry.hops.size)}</text>
}

view Gridline(y: F64, label: Int) {
  <path d="M56 {y} H510" stroke="#e3cd9a" stroke-width="2"/>
  <text x="48" y={y + 6.0} text-anchor="end">"{label}"</text>
}

view Columns(hop: Hop, width: F64) {
  force = F64(hop.slam.force) * scale

  <rect
    class="force"
    y={force_floor - force}
    width={width}
    height={force}
    rx="3"
    fill="var(--own)"
    data-tip={findings.about_slam(hop.slam)}
  />
  if hop.to.is_on_table() {
    margin = F64(hop.to.margin()) * scale
    <rect
      class="margin"
      y={margin_floor - margin}
      width={width}
      height={margin}
      rx="3"
      fill="var(--coffee)"
      data-tip="After {numbered("tile", hop.slam.number)}: {centimeters(hop.to.margin())}"
    />
  }
}

// The force is labeled level with the top of its bar, however tall that is.
view SpilledCallout(last: Hop) {
  top = force_floor - F64(last.slam.force) * scale

  <g class="callout by-{last.slam.player.name}">
    <CalloutTile slam={last.slam} x={588.0} y={top - 54.0}/>
    <CalloutForce slam={last.slam} x={590.0} y={top}/>
    <Leader from={534.0} to={512.0} y={top}/>
    <g transform="translate(530 420) rotate(38)"><Cup/></g>
    <Painted words={mm(-last.to.margin())} x={570.0} y={316.0} size={24.0} face="var(--coffee)"/>
    <text x="568" y="354" text-anchor="middle">"too far"</text>
  </g>
}

// The closest call may not be the last tile, so a band behind its columns picks it out.
view SavedCallout(closest: Hop, width: F64) {
  left = 58.0 + F64(closest.slam.number - 1) * width

  <g class="callout by-{closest.slam.player.name}">
    <path class="band" d="M{left} 72 h{width} V426 H{left} Z" fill="var(--yellow)"/>
    <CalloutTile slam={closest.slam} x={578.0} y={110.0}/>
    <text x="578" y="166" text-anchor="middle">{numbered("Tile", closest.slam.number)}</text>
    <CalloutForce slam={closest.slam} x={580.0} y={196.0}/>
    <Leader from={526.0} to={left + width + 2.0} y={292.0}/>
    <Painted
      words={centimeters(closest.to.margin())}
      x={587.0}
      y={292.0}
      size={20.0}
      face="var(--coffee)"
    />
    <text x="584" y="328" text-anchor="middle">"to spare"</text>
    <g transform="translate(576 414)"><Cup/></g>
  </g>
}

view CalloutTile(slam: Slam, x: F64, y: F64) {
  <g transform="translate({x} {y}) rotate(10) scale(1.25)">
    <Domino first={slam.tile.high} second={slam.tile.low}/>
  </g>
}

view CalloutForce(slam: Slam, x: F64, y: F64) {
  <Painted words="{slam.force} N" x={x} y={y} size={24.0} face="var(--own)"/>
}

// An arrow that points left, from a callout to its column.
view Leader(from: F64, to: F64, y: F64) {
  <path class="leader inked" d="M{from} {y} H{to} m7 -6 l-7 6 l7 6" fill="none"/>
}
