// The first screen. The cup hangs in midair, and scrolling winds it back onto the table.
import page
import ../paint/cup { Cup, Slosh }
import ../paint/easing { arc, mix, smooth }
import ../paint/lettering { Lettered }
import ../scene/mugshot { GuiltyTable }
import ../story/inquiry { Inquiry }
import ../story/playhead { Playhead }

pub view Opening(inquiry: Inquiry) {
  var flight = 1.0

  task follow_scroll {
    await page.watch_rect("#opening", rect => {
      box = rect else return
      exact = 1.0 - smooth(Playhead.at(-box.y, box.height, 1).through(0, 0, 420))
      is_still = Window.matches_media("(prefers-reduced-motion: reduce)")
      @flight = if is_still { exact.round() } else { exact }
    })
  }

  <header id="opening">
    <div class="screen">
      <Midair flight={@flight}/>
      <div class="title">
        <p class="kicker">"Santo Domingo, one Sunday afternoon"</p>
        <h1><Lettered words="Who spilled the coffee?"/></h1>
        <p class="lede">
          "Four neighbors. {inquiry.hops.size} dominoes. One short leg. "
          "Nobody touched the cup, and yet here it is, on its way to {inquiry.victim().label}."
        </p>
        <p class="kicker cue">"Scroll to wind it back ↓"</p>
      </div>
    </div>
  </header>
}

view Midair(flight: F64) {
  live x = mix(250.0, 460.0, flight)
  live y = mix(520.0, 440.0, flight) - 110.0 * arc(flight)

  <svg
    class="midair"
    viewBox="0 0 800 800"
    role="img"
    aria-label="A cup of coffee in midair, beside a table that looks guilty"
  >
    <g transform="translate(510 360) rotate({flight * 14.0})" fill="#ffd95a">
      for ray in 0..14 {
        <path d="M0 0 L3000 -340 V340 Z" transform="rotate({F64(ray) * 360.0 / 14.0})"/>
      }
    </g>
    <GuiltyTable flight={flight}/>
    <g
      class="flying-cup"
      transform="translate({@x} {@y}) rotate({flight * 42.0}) scale({mix(2.0, 3.5, flight)})"
      style.--line="2"
    >
      <Cup/>
      <Slosh amount={flight}/>
    </g>
  </svg>
}
