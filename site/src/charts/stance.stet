// Exhibit A's view of the whole table: the line that it rocks on, or else the way that it leans.
import ../dominoes/players { Player }
import ../paint/lettering { Painted }
import ../paint/spot { Spot }
import ../physics/wobble { Leg, Table, short_leg, slam_spot }
import ../scene/camera { Camera }
import ../scene/faces { Head }
import ../story/figures { centimeters }

pub view Stance(table: Table, camera: Camera) {
  short = camera.see(short_leg.corner(400))

  <Painted words="Short leg" x={short.x + 190.0} y={short.y} size={28.0} face="var(--ink)"/>
  if table.hinge() is some((one, other)) {
    <Seesaw table={table} one={one} other={other} camera={camera}/>
  } else if table.lean() is some(low) {
    <Slope low={low} camera={camera}/>
  }
}

// An arrow that points at the lowest corner.
view Slope(low: Leg, camera: Camera) {
  tip = camera.see(low.corner(350))
  way = tip.minus(camera.middle)
  label = camera.see(low.corner(170))

  <path
    class="downhill inked"
    d="M0 0 L-70 -56 V-22 H-160 V22 H-70 V56 Z"
    transform="translate({tip.pair()}) rotate({way.y.atan2(way.x).to_degrees().to_fixed(0)})"
    fill="var(--yellow)"
  />
  <Painted words="Downhill" x={label.x} y={label.y} size={32.0} face="var(--ink)"/>
}

view Seesaw(table: Table, one: Leg, other: Leg, camera: Camera) {
  (from, to) = (camera.see(one.corner(450)), camera.see(other.corner(450)))

  <path
    class="hinge inked"
    d="M{from.pair()} L{to.pair()}"
    stroke-dasharray="18 16"
    style.--line="6"
  />
  for player in Player.all {
    spot = camera.see(slam_spot(player))
    foot = if one == :left { Spot(spot.x, from.y) } else { Spot(from.x, spot.y) }
    tag = name_tag(player)
    <g class="leverage by-{player.name}">
      <path d="M{spot.pair()} L{tag.pair()}" stroke="var(--own)" stroke-width="2"/>
      <path
        d="M{spot.pair()} L{foot.pair()}"
        stroke="var(--own)"
        stroke-width="7"
        stroke-dasharray="0 13"
        stroke-linecap="round"
      />
      <circle class="inked" cx={spot.x} cy={spot.y} r="17" fill="var(--own)"/>
      <g transform="translate({tag.pair()})">
        <rect class="inked" x="-112" y="-10" width="224" height="88" rx="10" fill="var(--own)"/>
        <g class="inked" transform="translate(0 -52) scale({-tag.x.sign()} 1)">
          <Head player={player} mood={:calm}/>
        </g>
        <Painted
          words={centimeters(table.leverage(player))}
          x={0.0}
          y={24.0}
          size={30.0}
          face="white"
        />
        <text y="68" text-anchor="middle" font-size="24" style.fill="white">"from the line"</text>
      </g>
    </g>
  }
}

table name_tag(player: Player) -> Spot {
  :tata    => Spot(370.0, -310.0)
  :ramon   => Spot(-370.0, -220.0)
  :yesenia => Spot(-370.0, 300.0)
  :fello   => Spot(370.0, 300.0)
}
