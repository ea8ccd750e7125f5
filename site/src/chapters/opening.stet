// The first screen. The cup hangs in midair, and scrolling winds it back onto the table.
import page
import ../paint/cup { Cup, Slosh }
import ../paint/easing { arc, mix, smooth }
import ../paint/lettering { Lettered }
import ../story/inquiry { Inquiry }
import ../story/playhead { Playhead }

pub view Opening(inquiry: Inquiry) {
  var flight = 1.0

  task follow_scroll {
    await page.watch_rect("#opening", rect => {
      box = rect else return
      exact = 1.0 - smooth(Playhead.at(-box.y, box.height, 1).through(0, 0, 420))
      is_still = Window.matches_media("(prefers-reduced-motion: reduce)")
      @flight = if is_still { exact.round() } else { exact }
    })
  }

  <header id="opening">
    <div class="screen">
      <Midair flight={@flight}/>
      <div class="title">
        <p class="kicker">"Santo Domingo, one Sunday afternoon"</p>
        <h1><Lettered words="Who spilled the coffee?"/></h1>
        <p class="lede">
          "Four neighbors. {inquiry.hops.size} dominoes. One short leg. "
          "Nobody touched the cup, and yet here it is, on its way to {inquiry.victim().label}."
        </p>
        <p class="kicker cue">"Scroll to wind it back ↓"</p>
      </div>
    </div>
  </header>
}

view Midair(flight: F64) {
  live x = mix(250.0, 460.0, flight)
  live y = mix(520.0, 440.0, flight) - 110.0 * arc(flight)

  <svg
    class="midair"
    viewBox="0 0 800 800"
    role="img"
    aria-label="A cup of coffee in midair, beside a table that looks guilty"
  >
    <g transform="translate(510 360) rotate({flight * 14.0})" fill="#ffd95a">
      for ray in 0..14 {
        <path d="M0 0 L3000 -340 V340 Z" transform="rotate({F64(ray) * 360.0 / 14.0})"/>
      }
    </g>
    <GuiltyTable flight={flight}/>
    <g
      class="flying-cup"
      transform="translate({@x} {@y}) rotate({flight * 42.0}) scale({mix(2.0, 3.5, flight)})"
      style.--line="2"
    >
      <Cup/>
      <Slosh amount={flight}/>
    </g>
  </svg>
}

view GuiltyTable(flight: F64) {
  <g class="inked" style.--line="6" transform="translate(230 600) rotate({flight * 7.0})">
    <path
      d="M-190 -30 L-196 400 H-166 L-152 -20 Z M190 -30 L196 400 H166 L152 -20 Z"
      fill="var(--dark-red)"
    />
    <path d="M-24 40 L-17 165 Q0 176 17 165 L24 40 Z" fill="var(--red)"/>
    <path d="M-215 -80 V-14 L0 66 L215 -14 V-80 Z" fill="var(--red)"/>
    <path d="M-215 -80 L0 0 L215 -80 L0 -150 Z" fill="var(--tabletop)"/>
    for side in [-1, 1] {
      <g transform="translate({side * 50} 14)">
        <circle r="24" fill="white"/>
        <circle cx={flight * 9.0} cy="-8" r="7" fill="var(--ink)"/>
      </g>
    }
  </g>
}
