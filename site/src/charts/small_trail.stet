// The whole table from above, turned as in Exhibit A, so that every story's trail has one scale.
import ../physics/journey { Hop }
import ../scene/camera { Camera }

const overhead = Camera { across: 0.12, down: 0.12 }

// With no hops, it's a bare table.
pub view SmallTrail(hops: List<Hop>) {
  <svg class="small-trail" viewBox="-100 -100 200 206" aria-hidden="true">
    <path class="inked" d="M0 -96 L96 0 L0 96 L-96 0 Z" fill="var(--tabletop)"/>
    for hop in journey.trail(hops) key hop.slam.number {
      <path
        class="by-{hop.slam.player.name}"
        d="M{overhead.see(hop.from).pair()} L{overhead.see(hop.to).pair()}"
        stroke="var(--own)"
        stroke-width="5"
        stroke-linecap="round"
      />
    }
    if hops.last() is some(last) {
      <circle
        class="inked"
        r="5"
        fill="white"
        transform="translate({overhead.see(last.to).pair()})"
      />
    }
  </svg>
}
