// The table's portrait, for when it's under suspicion and for when it's convicted.
import ../dominoes/players { Player }
import ../paint/lettering { Painted }
import ./faces { Medallion }

pub view GuiltyTable(flight: F64) {
  <g class="inked" style.--line="6" transform="translate(230 600) rotate({flight * 7.0})">
    <path
      d="M-190 -30 L-196 400 H-166 L-152 -20 Z M190 -30 L196 400 H166 L152 -20 Z"
      fill="var(--dark-red)"
    />
    <path d="M-24 40 L-17 165 Q0 176 17 165 L24 40 Z" fill="var(--red)"/>
    <path d="M-215 -80 V-14 L0 66 L215 -14 V-80 Z" fill="var(--red)"/>
    <path d="M-215 -80 L0 0 L215 -80 L0 -150 Z" fill="var(--tabletop)"/>
    for side in [-1, 1] {
      <g transform="translate({side * 50} 14)">
        <circle r="24" fill="white"/>
        <circle cx={flight * 9.0} cy="-8" r="7" fill="var(--ink)"/>
      </g>
    }
  </g>
}

pub view Mugshot() {
  <svg
    viewBox="0 0 600 640"
    role="img"
    aria-label="The table’s mug shot, over four laughing neighbors"
  >
    <rect class="inked" x="40" y="4" width="520" height="500" rx="12" fill="var(--paper)"/>
    for line in 1..10 {
      <path d="M44 {line * 50} H556" stroke="#e3cd9a" stroke-width="4"/>
    }
    <svg x="42" y="6" width="516" height="496" viewBox="-28 410 516 496">
      <GuiltyTable flight={0.0}/>
    </svg>
    <g transform="translate(300 420) rotate(-3)">
      <rect class="inked" x="-200" y="-38" width="400" height="76" rx="6" fill="var(--ink)"/>
      <Painted words="La mesa" x={0.0} y={0.0} size={40.0} face="var(--paper)"/>
    </g>
    for i, player in Player.all key i {
      <g class="inked by-{player.name}" transform="translate({i * 148 + 78} 564) scale(.8)">
        <Medallion player={player}/>
      </g>
    }
  </svg>
}
