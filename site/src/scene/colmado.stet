// The shop front and the sidewalk. They run far past the scene's frame, to fill any window.
import ../paint/lettering { Painted }

const goods: List<Literal> = ["#3f9b4b", "#f2b632", "#e8573a", "#f6ead0", "#4b8fe2"]

// `rattle` shakes the bottles, from -1 to 1.
pub view Colmado(rattle: F64) {
  <g class="inked">
    <path d="M-30000 -1500 H30000 V-60 H-30000 Z" fill="var(--turquoise)"/>
    <path d="M-30000 -170 H30000 V-60 H-30000 Z" fill="var(--pink)"/>
    <path d="M-30000 -60 H30000 V1500 H-30000 Z" fill="#e3c9a8"/>
    <g stroke="#cdb08c">
      for slab in -8..=8 {
        <path d="M{slab * 400} -56 l1740 1000 M{slab * 400} -56 l-1740 1000"/>
      }
    </g>
    <Doorway rattle={rattle}/>
    <rect x="-470" y="-484" width="940" height="88" rx="8" fill="var(--yellow)"/>
  </g>
  <Painted
    words="Colmado La Bendición"
    x={0.0}
    y={-435.0}
    size={48.0}
    face="var(--red)"
    shade="var(--ink)"
  />
  <g transform="translate(-424 -310) rotate(-5)"><Advert small="Hay" large="hielo"/></g>
  <g transform="translate(424 -310) rotate(4)"><Advert small="Rico" large="café"/></g>
  <g transform="translate(-790 -340) rotate(-3) scale(1.5)" opacity=".55">
    <Advert small="Hoy no fío" large="mañana sí"/>
  </g>
  <g transform="translate(860 -340) rotate(3) scale(1.5)" opacity=".55">
    <Advert small="Servicio a" large="domicilio"/>
  </g>
}

view Advert(small: Str, large: Str) {
  <Painted words={small} x={0.0} y={-28.0} size={22.0} face="var(--navy)"/>
  <Painted words={large} x={0.0} y={18.0} size={32.0} face="var(--paper)" shade="var(--navy)"/>
}

view Doorway(rattle: F64) {
  <path d="M-160 -60 V-380 H160 V-60 Z" fill="var(--paper)"/>
  <path d="M-148 -60 V-368 H148 V-60 Z" fill="#4a2f2c"/>
  for shelf in 0..4 {
    y = -300 + shelf * 66
    for place in 0..9 {
      <path
        d={
          if (place / 3 + shelf) % 2 == 0 {
            "M-9 0 V-28 L-4 -38 V-50 H4 V-38 L9 -28 V0 Z M-9 -12 H9"
          } else {
            "M-12 0 V-32 H12 V0 Z M-12 -24 H12 M-12 -8 H12"
          }
        }
        fill={goods[(place / 3 + shelf * 2) % goods.size]}
        stroke-width="2"
        transform="translate({place * 31 - 124} {y}) rotate({rattle * F64(place % 3 * 18 - 14)})"
      />
    }
    <rect x="-148" y={y} width="296" height="9" fill="#c98b4b"/>
  }
}
