// A dot for each tile. A play that was forced has no quality, so it goes on a shelf underneath.
import ../dominoes/afternoon { Slam }
import ../dominoes/players { Player }
import ../paint/lettering { Painted }
import ../paint/spot { Spot }
import ../scene/faces { Head }
import ../story/findings
import ../story/inquiry { Inquiry }

// A phone shows the chart at about half this size, where a dot's number still has to be 10 pixels.
const number_size = 21
const dot_radius = 16.0
const sidestep = 40.0

fn across(force: Int) -> F64 { 60.0 + F64(force) * 1.4 }

fn down(quality: Int) -> F64 { 378.0 - F64(quality) * 3.0 }

// A dot that's moved aside has a `pin` at its true place.
data Dot { place: Spot, pin: Spot? }

// A dot moves until it's clear of the others: down a row on the shelf, and otherwise to the right
// and the left in turn.
fn place_dots(slams: [Slam]) -> List<Dot> {
  var dots = List<Dot>()
  for slam in slams {
    exact = Spot(across(slam.force), slam.quality.map(down) else 424.0)
    var place = exact, moves = 0
    while dots.any(other => other.place.minus(place).length() < 2.0 * dot_radius) {
      moves += 1
      if slam.quality is none {
        place.y += 2.0 * dot_radius
      } else {
        place.x += sidestep * F64(if moves % 2 == 1 { moves } else { -moves })
      }
    }

    dots.push(Dot { place, pin: if place.x == exact.x { none } else { exact } })
  }

  dots
}

pub view ForceAndQuality(inquiry: Inquiry) {
  live slams = inquiry.hops.map(hop => hop.slam)

  <svg
    viewBox="0 0 640 574"
    font-size="19"
    role="img"
    aria-label="The force of each slam against the quality of the play"
  >
    <Axes/>
    for i, dot in place_dots(@slams) key i {
      slam = @slams[i]
      if dot.pin is some(pin) {
        <g class="pin by-{slam.player.name}" data-tile={slam.number}>
          <path d="M{pin.pair()} L{dot.place.pair()}" stroke="var(--own)" stroke-width="2"/>
          <circle cx={pin.x} cy={pin.y} r="4" fill="var(--own)"/>
        </g>
      }
      <g
        class="dot by-{slam.player.name}"
        transform="translate({dot.place.pair()})"
        data-tip={findings.about_slam(slam)}
      >
        <circle r={dot_radius} fill="var(--own)" stroke="var(--paper)" stroke-width="1.5"/>
        <text y="7" text-anchor="middle" font-size={number_size} style.fill="white">
          "{slam.number}"
        </text>
      </g>
    }
    <rect x="448" y="90" width="176" height="184" fill="var(--paper)"/>
    for i, player in Player.all key i {
      <g class="by-{player.name}" transform="translate(480 {i * 44 + 114})">
        <g class="inked" transform="scale(.32)"><Head player={player} mood={:calm}/></g>
        <text x="30" y="6" style.fill="var(--own)">{player.label}</text>
      </g>
    }
  </svg>
}

view Axes() {
  <rect x="60" y="404" width="560" height="104" rx="10" fill="#f3dfae"/>
  <text x="606" y="496" text-anchor="end">"No choice"</text>
  for quality in [0, 50, 100] {
    <path d="M60 {down(quality)} H620" stroke="#e3cd9a" stroke-width="3" stroke-linecap="round"/>
    <text x="48" y={down(quality) + 6.0} text-anchor="end">"{quality}"</text>
  }
  for force in [0, 100, 200, 300, 400] {
    <path class="inked" d="M{across(force)} 510 v7"/>
    <text x={across(force)} y="537" text-anchor="middle">"{force}"</text>
  }
  <Painted words="Quality in points" x={128.0} y={28.0} size={17.0} face="var(--navy)"/>
  <Painted words="Force in newtons" x={340.0} y={560.0} size={17.0} face="var(--navy)"/>
}
