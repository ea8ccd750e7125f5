// The cup stands on the origin.
pub view Cup() {
  <g class="inked">
    <path d="M22 -36 C46 -42 44 -10 17 -12 L20 -19 C34 -19 35 -33 22 -29 Z" fill="#fffdf6"/>
    <path d="M-26 -42 Q-27 -12 -15 -3 L-16 2 Q0 9 16 2 L15 -3 Q27 -12 26 -42 Z" fill="#fffdf6"/>
    <path d="M-24 -27 Q0 -14 24 -27 L21.5 -17 Q0 -6 -21.5 -17 Z" fill="var(--red)" stroke="none"/>
    <ellipse cy="-42" rx="26" ry="11" fill="#fffdf6"/>
    <ellipse cy="-41" rx="20" ry="7" fill="var(--coffee)" stroke="none"/>
  </g>
}

const slosh_outline = """
  M-19 1 C-20 -14 -30 -22 -46 -24 C-58 -26 -56 -38 -45 -35 C-36 -32 -30 -31 -33 -38
  C-38 -48 -52 -52 -60 -60 C-66 -69 -55 -75 -49 -66 C-42 -56 -30 -48 -24 -52
  C-20 -56 -29 -68 -24 -74 C-17 -80 -12 -72 -13 -63 C-13 -48 -2 -42 2 -48
  C5 -58 16 -54 12 -45 C6 -32 20 -20 19 1 Q0 11 -19 1 Z
  """

// Coffee on its way out of the Cup's mouth, drawn in the same coordinates.
pub view Slosh(amount: F64) {
  <g transform="translate(0 -41) scale({amount})" fill="var(--coffee)">
    <path d={slosh_outline}/>
    <path
      d="M-8 -6 Q-8 -24 -21 -37"
      fill="none"
      stroke="#c08a56"
      stroke-width="3"
      stroke-linecap="round"
    />
    for (x, y, radius) in [(-72, -79, 5), (-29, -90, 4), (-68, -36, 4), (15, -67, 3), (-85, -88, 2)]
        key x {
      <circle cx={x} cy={y} r={radius}/>
    }
  </g>
}
