// A price list of the rides that the cup took. Each bar is one player's hops, laid end to end.
import ../paint/lettering { Painted }
import ../physics/journey
import ../scene/faces { Head }
import ../story/blame
import ../story/figures { centimeters, in_both_units, inches, numbered }
import ../story/inquiry { Inquiry }
import ../story/tape { Reading }

const longest_bar = 360.0

pub view Distances(inquiry: Inquiry) {
  live scale = longest_bar / F64(inquiry.largest_share().length.millimeters)
  live fares = inquiry.ranking().map(share => "{share.player.label} {in_both_units(share.length)}")

  <svg
    viewBox="0 0 640 500"
    role="img"
    aria-label="{@fares.join(", ")}, whole journey {in_both_units(inquiry.whole_journey())}"
  >
    for row, share in inquiry.ranking() {
      hops = journey.trail(inquiry.hops_by(share.player))
      <g class="fare by-{share.player.name}" transform="translate(100 {row * 94 + 46})">
        <g class="inked" transform="translate(-52 14) scale(.62)">
          <Head player={share.player} mood={:calm}/>
        </g>
        <text y="-10" font-size="22">{share.player.label}</text>
        for i, hop in hops key i {
          <rect
            x={F64(blame.distance(hops[..i])) * @scale}
            width={F64(hop.length) * @scale}
            height="42"
            rx="4"
            fill="var(--own)"
            stroke="var(--paper)"
            stroke-width="1.5"
            data-tip="{numbered("Tile", hop.slam.number)}, the {hop.slam.tile.label()}: {centimeters(hop.length)}"
          />
        }
        <Price length={share.length} x={452.0} y={1.0} face="var(--own)"/>
      </g>
    }
    <path class="inked" d="M20 396 Q320 390 626 395 M30 403 Q320 398 616 402" fill="none"/>
    <Painted
      words="Whole journey"
      x={270.0}
      y={438.0}
      size={30.0}
      face="var(--coffee)"
      shade="var(--yellow)"
    />
    <g class="whole">
      <Price
        length={inquiry.whole_journey()}
        x={548.0}
        y={438.0}
        face="var(--coffee)"
        shade="var(--yellow)"
      />
    </g>
  </svg>
}

// A phone shows the chart at about half this size, where the inches still have to be 10 pixels
// high.
view Price(length: Reading, x: F64, y: F64, face: Literal, shade: Literal = "none") {
  <g class="centimeters">
    <Painted
      words={centimeters(length.millimeters)}
      x={x}
      y={y}
      size={30.0}
      face={face}
      shade={shade}
    />
  </g>
  <g class="inches">
    <Painted words={inches(length)} x={x} y={y + 39.0} size={21.0} face={face} shade={shade}/>
  </g>
}
