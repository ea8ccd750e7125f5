// The things that the cup might land on.
import ../paint/spot { Spot }
import ../physics/journey { Victim }

pub table landing_spot(victim: Victim) -> Spot {
  :hat      => Spot(116.0, 366.0)
  :shoes    => Spot(272.0, 412.0)
  :dish     => Spot(-112.0, 352.0)
  :sneakers => Spot(-272.0, 412.0)
  :speaker  => Spot(-208.0, 206.0)
  :sidewalk => Spot(210.0, 260.0)
}

pub view Bystanders(rattle: F64) {
  <g class="inked">
    <g transform="translate({landing_spot(:speaker).pair()})">
      <rect x="-32" y="-14" width="64" height="94" rx="8" fill="#465270"/>
      <circle cy="8" r="10" fill="var(--yellow)"/>
      <circle cy="49" r="22" fill="var(--pink)"/>
      <circle cy="49" r={9.0 + rattle * 6.0} fill="var(--ink)"/>
    </g>
    <g transform="translate({landing_spot(:dish).pair()})">
      <path d="M-34 0 L-42 20 Q0 40 42 20 L34 0 Z" fill="#4b8fe2"/>
      <ellipse rx="34" ry="12" fill="#c8f0f5"/>
    </g>
    <g transform="translate({landing_spot(:hat).pair()})">
      <path d="M-58 24 V68 L0 96 L58 68 V24 L0 0 Z" fill="#3f9b4b"/>
      <path d="M-58 24 L0 52 L58 24 M0 52 V96 M-44 52 L-16 66 M44 52 L16 66" fill="none"/>
      <g transform="rotate({rattle * 12.0})" fill="#fffaea">
        <ellipse cy="18" rx="58" ry="19"/>
        <path d="M-32 16 L-27 -18 Q-14 -28 0 -20 Q14 -28 27 -18 L32 16 Q0 32 -32 16 Z"/>
        <path d="M-32 16 L-30 5 Q0 19 30 5 L32 16 Q0 32 -32 16 Z" fill="var(--navy)"/>
      </g>
    </g>
  </g>
}

const blot = """
  M-30 -4 Q-58 -26 -24 -18 Q-22 -44 -4 -22 Q16 -42 18 -18 Q56 -26 32 -2 Q52 14 24 12
  Q26 42 15 40 Q8 38 9 18 Q-2 12 -6 28 Q-16 36 -17 14 Q-52 18 -30 -4 Z
  """

// `spread` runs from 0 to 1.
pub view Stain(victim: Victim, spread: F64) {
  <g
    class="stain"
    transform="translate({landing_spot(victim).pair()}) scale({spread})"
    fill="var(--coffee)"
  >
    <path d={blot} transform="translate(0 6) scale(.75)"/>
    for drop in 0..8 {
      <circle cx={52 + drop % 3 * 8} r={3 + drop % 3} transform="rotate({drop * 47})"/>
    }
  </g>
}
