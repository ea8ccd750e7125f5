// A sound, as a comic would show it.
import ../paint/lettering { Painted }

const outline = """
  M-118 0 L-86 -16 L-102 -50 L-56 -40 L-44 -72 L-10 -46 L22 -74 L42 -42 L92 -56 L84 -20
  L120 -2 L86 16 L100 50 L54 40 L40 70 L8 46 L-26 72 L-44 42 L-94 54 L-84 20 Z
  """

pub view Burst(words: Str, face: Literal) {
  <path class="inked" d={outline} fill="var(--paper)"/>
  <Painted words={words} x={2.0} y={0.0} size={36.0} face={face}/>
}
