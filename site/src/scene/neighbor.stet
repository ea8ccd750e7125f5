// A neighbor on a plastic chair, facing right, with hips at the origin. The playing arm is a view
// of its own, since it goes in front of a table that the body may be behind.
import ../dominoes/players { Player }
import ../paint/spot { Spot }
import ./faces { Head, Mood }

const shoulder = Spot(40.0, -126.0)
const arm_bone = 72.0

// `lean` is in degrees, toward the table.
pub view Body(player: Player, mood: Mood, tiles: Int, lean: F64 = 0.0) {
  <g class="inked by-{player.name}">
    <ellipse cx="36" cy="140" rx="128" ry="20" fill="var(--ink)" stroke="none" opacity=".14"/>
    <Chair/>
    <g transform="translate(24 -14)"><Leg/></g>
    <Leg/>
    <g transform="rotate({lean})">
      <Torso player={player}/>
      <g transform="translate(6 -206) rotate({if mood == :laughing { -9 } else { 3 }})">
        <Head player={player} mood={mood}/>
      </g>
      <Limb from={Spot(-38.0, -122.0)} elbow={Spot(-40.0, -50.0)} hand={Spot(22.0, -52.0)}/>
      for i in 0..tiles {
        <rect
          x={i * 12 + 26 - tiles * 9}
          y="-86"
          width="12"
          height="26"
          rx="2"
          fill="#fffdf6"
          stroke-width="2"
        />
      }
    </g>
  </g>
}

pub view PlayingArm(player: Player, hand: Spot, lean: F64 = 0.0) {
  from = shoulder.rotated(lean)
  reach = hand.minus(from)

  // The elbow drops by however much of the arm isn't needed to reach the hand.
  slack = max(arm_bone * arm_bone - reach.length().powi(2) / 4.0, 200.0).sqrt()
  elbow = from.toward(hand, 0.5).plus(reach.rotated(90.0).times(slack / max(reach.length(), 1.0)))

  <g class="inked by-{player.name}"><Limb from={from} elbow={elbow} hand={hand}/></g>
}

view Limb(from: Spot, elbow: Spot, hand: Spot) {
  <circle cx={hand.x} cy={hand.y} r="17" fill="var(--ink)"/>
  <Tube path="M{from.pair()} L{elbow.pair()} L{hand.pair()}" width={23} color="var(--skin)"/>
  <circle cx={hand.x} cy={hand.y} r="15.5" fill="var(--skin)" stroke="none"/>
  <Tube path="M{from.pair()} L{from.toward(elbow, 0.45).pair()}" width={33} color="var(--own)"/>
}

view Tube(path: Str, width: Int, color: Literal) {
  <path d={path} fill="none" stroke-width={width + 6}/>
  <path d={path} fill="none" stroke-width={width} stroke={color}/>
}

view Chair() {
  <g fill="#f7f7f2">
    <path d="M-62 30 L-76 142 H-62 L-42 30 Z M44 30 L58 142 H72 L64 30 Z"/>
    <path d="M-68 30 L-86 -112 Q-86 -146 -40 -146 L10 -140 V30 Z"/>
    <path d="M-70 -112 L-59 -10" stroke-width="2"/>
    <rect x="-72" y="18" width="146" height="18" rx="8"/>
  </g>
}

view Leg() {
  <Tube path="M-24 0 L90 4 L96 108" width={38} color="var(--trousers)"/>
  <path d="M74 120 H116 Q150 126 150 144 H72 Z" fill="var(--shoes)"/>
  <path d="M126 123 Q150 129 150 144 H122 Z" fill="var(--toecaps, var(--shoes))" stroke-width="2"/>
}

view Torso(player: Player) {
  <path
    d="M-52 12 Q-62 -70 -50 -132 Q0 -164 52 -134 Q70 -60 54 -6 Q0 24 -52 12 Z"
    fill="var(--own)"
  />
  <path d="M-12 -170 V-147 L10 -120 L26 -147 V-170 Z" fill="var(--skin)"/>
  <g fill="none" stroke="var(--paper)">
    match player {
      :tata => {
        <path d="M-18 -142 Q10 -76 34 -142" stroke-width="7" stroke-dasharray="0 10"/>
        <path
          d="M-34 -10 H50 M-20 -30 H56"
          stroke="var(--yellow)"
          stroke-width="8"
          stroke-dasharray="0 26"
        />
      }
      :ramon => <path d="M-18 -146 L10 -112 L32 -144 M10 -112 Q20 -50 12 6" stroke-width="5"/>
      :yesenia => <path d="M-18 -146 L10 -112 L32 -144 M24 -34 h20 v18 h-20 Z"/>
      :fello => <path
        d="M-18 -146 L-6 -116 L10 -120 L26 -116 L32 -144 M-10 -106 V6 M-3 -106 V6 M30 -106 V0 M37 -106 V-3"
        stroke-width="2"
      />
    }
  </g>
}
