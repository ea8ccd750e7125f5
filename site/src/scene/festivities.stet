// What's added to the street when the coffee lasts the game.
import ../paint/easing { smooth }
import ../physics/plane { half_table }
import ../physics/wobble { Leg }
import ../story/inquiry { Inquiry }
import ../story/playhead { Playhead }
import ../story/script
import ./burst { Burst }
import ./motion

const confetti_colors: List<Literal> = ["var(--red)", "var(--yellow)", "var(--navy)", "white"]

pub view Festivities(inquiry: Inquiry, now: Playhead) {
  live relief = smooth(script.through(inquiry, now, :relief, 0, 300))
  live thanks = smooth(script.through(inquiry, now, :thanks, 0, 300))
  live cheer = smooth(script.through(inquiry, now, :cheer, 0, 450))
  live toast = smooth(script.through(inquiry, now, :toast, 0, 300))

  // The table's eyes are at its front corner.
  live face = motion.table_at_rest(inquiry.table).see(Leg.front.corner(half_table))

  if @relief > 0.0 { <Shout words="¡Uf!" size={@relief}/> }
  if @thanks > 0.0 {
    <g transform="translate({@face.pair()}) translate(118 -46) scale({@thanks})"><Rosette/></g>
  }
  if @cheer > 0.0 {
    <Confetti spread={@cheer}/>
    <Shout words="¡Wepa!" size={@cheer}/>
  }
  if @toast > 0.0 {
    <g transform="translate({@face.raised(16.0).pair()}) rotate(12) scale({@toast})"><PartyHat/></g>
  }
}

view Shout(words: Str, size: F64) {
  <g class="shout" transform="translate(0 -296) rotate(-5) scale({1.2 * size})">
    <Burst words={words} face="var(--green)"/>
  </g>
}

// It's thrown from the doorway, and ends up over the players' heads.
view Confetti(spread: F64) {
  <g class="inked" style.--line="2" transform="translate(0 -296) scale({spread})">
    for piece in 0..36 {
      <rect
        width="20"
        height="11"
        fill={confetti_colors[piece % confetti_colors.size]}
        transform="translate({piece * 27 - 472} {-62 - piece * 37 % 60}) rotate({piece * 67})"
      />
    }
  </g>
}

view Rosette() {
  <g class="rosette inked">
    <path d="M0 0 L-32 62 L-14 58 L-6 74 Z M0 0 L32 62 L14 58 L6 74 Z" fill="#4b8fe2"/>
    <circle r="29" fill="var(--yellow)"/>
    <path d="M0 -19 l6 13 h14 l-11 9 l4 14 l-13 -8 l-13 8 l4 -14 l-11 -9 h14 Z" fill="white"/>
  </g>
}

view PartyHat() {
  <g class="party-hat inked">
    <path d="M-34 0 Q0 16 34 0 L0 -92 Z" fill="var(--pink)"/>
    <path d="M-22 -22 L18 -38 M-11 -52 L9 -60" stroke="var(--navy)" stroke-width="7"/>
    <circle cy="-94" r="10" fill="var(--yellow)"/>
  </g>
}
