// The shares of blame, as the pattern on a saucer.
import ../paint/lettering { Painted }
import ../paint/spot { Spot }
import ../scene/faces { Medallion }
import ../story/blame { Share }
import ../story/figures { centimeters }
import ../story/inquiry { Inquiry }

pub view BlameCup(inquiry: Inquiry) {
  live ranking = inquiry.ranking()

  <svg
    viewBox="-342 -342 684 684"
    role="img"
    aria-label={@ranking.map(share => "{share.player.label} {share.percent}%").join(", ")}
  >
    <circle class="inked" r="246" fill="#fffdf6"/>
    for i, share in @ranking {
      <Slice share={share} before={@ranking[..i].sum(other => other.percent)}/>
    }
    <g class="inked" fill="#fffdf6">
      <rect x="-19" y="-184" width="38" height="80" rx="16" transform="rotate(28)"/>
      <circle r="126"/>
      <circle r="108" fill="var(--coffee)" stroke="#c08a56" stroke-width="8"/>
    </g>
    <Painted
      words={centimeters(inquiry.distance())}
      x={3.0}
      y={0.0}
      size={31.0}
      face="var(--paper)"
    />
  </svg>
}

view Slice(share: Share, before: Int) {
  outward = Spot(0.0, -1.0).rotated(3.6 * (F64(before) + F64(share.percent) / 2.0))

  <g class="slice by-{share.player.name}">
    <circle
      r="180"
      pathLength="100"
      fill="none"
      stroke="var(--own)"
      stroke-width="108"
      stroke-dasharray="{share.percent} 100"
      stroke-dashoffset={-before}
      transform="rotate(-90)"
    />
    <g
      class="inked"
      transform="translate({outward.times(278.0).pair()}) scale({-0.62 * outward.x.sign()} .62)"
    >
      <Medallion player={share.player}/>
    </g>
    <Painted
      words="{share.percent}%"
      x={outward.x * 178.0}
      y={outward.y * (if share.percent < 5 { 210.0 } else { 178.0 })}
      size={min(F64(share.percent) * 2.0 + 12.0, 28.0)}
      face="white"
    />
  </g>
}
