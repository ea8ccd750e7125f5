// A playhead is a whole number of ticks, so these try every place where a tile can be drawn.
import ../physics/wobble { Napkin }
import ../story/inquiry { Inquiry }
import ../story/script { impact, landing }
import ../testing/answers { stories }
import ../testing/helpers { gap_to_cup }

test "from its slam onward, no tile touches the cup, or is even under it in midair" {
  set_time_limit(120s)
  var touches = Set<(Napkin?, Int)>()
  for story in stories {
    for i, hop in Inquiry(story.napkin).hops {
      for ticks in impact..=joining {
        now = Playhead { ticks }
        cup = flat(hop.from).toward(flat(hop.to), now.through(0, impact, landing))
        for j, tile in line.placed[..i + 1] {
          place = if j == i { middle(hop, now) } else { flat(tile.middle) }
          if gap_to_cup(place, flat(tile.along), cup) <= 0.0 {
            touches.add((story.napkin, tile.number))
          }
        }
      }
    }
  }

  expect touches == Set()
}

test "a tile slides from its player's spot to its place, without a jump or leaving the table" {
  for i, hop in Inquiry(each(stories).napkin).hops {
    var last = middle(hop, Playhead { ticks: impact })
    expect last.minus(flat(slam_spot(hop.slam.player))).length() < 0.001
    for ticks in impact..=joining {
      place = middle(hop, Playhead { ticks })
      expect place.minus(last).length() < 10.0
      expect max(place.x.abs(), place.y.abs()) <= 400.0 - 36.0
      last = place
    }

    expect last.minus(flat(line.placed[i].middle)).length() < 0.001
  }
}
