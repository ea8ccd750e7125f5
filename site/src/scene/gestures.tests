import ../testing/answers { stories }

// The corners of the cup's drawing, and the tips of its coffee, which are measured from its mouth.
const cup_outline = [(-16.0, 6.0), (16.0, 6.0), (41.0, -26.0), (26.0, -53.0), (-26.0, -53.0)]

const coffee_outline = [
  (-72.0, -36.0), (-87.0, -90.0), (-29.0, -94.0), (18.0, -70.0), (-40.0, -45.0),
]

// A circle this large holds any head, with its hair or its cap.
const head_radius = 90.0

test "neither the cup nor its coffee ever crosses a player's head" {
  set_time_limit(120s)
  inquiry = Inquiry(each(stories).napkin)
  for ticks in 0..script.step_count(inquiry) * 1000 by 10 {
    now = Playhead { ticks }
    cup = motion.cup(inquiry, now)
    outline = cup_outline.map(((x, y)) => Spot(x, y))
      + coffee_outline.map(((x, y)) => Spot(x, y).times(cup.slosh).raised(41.0))
    drawn = outline.map(spot => spot.times(cup.size).rotated(cup.lean).plus(cup.place))
    for player in Player.all {
      (chair, upright) = (seat(player), Spot(0.0, -215.0))
      leaning = upright.rotated(gesture(player, inquiry, now).lean)
      head = chair.hips.plus(Spot(leaning.x * chair.facing, leaning.y))
      expect drawn.all(spot => spot.minus(head).length() > head_radius)
    }
  }
}
