// Reads back the tally and the cup, in all seventeen stories.
import test_tabs
import ../dominoes/players { Player }
import ../testing/answers { Story, cm, hops, step_of_tile, stories, total }
import ../testing/helpers { scroll_to_step }

with test_tabs

// A millimeter of x or y is drawn 0.265 lower, give or take the slope of that story's table.
fn drops(story: Story) -> (F64, F64) {
  napkin = story.napkin else return (0.2714, 0.2714)
  lift = 0.0016 * F64(napkin.fold)
  (0.2714 - lift * F64(napkin.leg.x), 0.2714 - lift * F64(napkin.leg.y))
}

test "after each tile, the tally, the hands, the rings and the cup are as the game has left them" {
  set_time_limit(120s)
  story = each(stories)
  (x_drop, y_drop) = drops(story)
  (tab, rows) = (story.open(), story.rows())
  for row in rows {
    hand = story.part(".tally .by-{row.player.name} .hand")
    expect tab.name_of(hand).contains(row.tile)
    scroll_to_step(tab, story.id(), step_of_tile(row.number) + 0.98)
    expect not tab.name_of(hand).contains(row.tile)

    played = rows[..row.number]
    expect tab.texts(story.part(".tally b"))
      == Player.all.map(player => cm(total(played.filter(other => other.player == player))))
    expect tab.count(story.part(".top .laid")) == row.number
    expect tab.count(story.part(".top .ring")) == hops(played).size
    expect tab.count(story.part(".top .ring[cx='{row.from.0}'][cy='{row.from.1}']"))
      == Int(row.to != row.from)

    (x, y) = (F64(row.to.0), F64(row.to.1))
    place = "{(0.46 * (x - y)).to_fixed(1)} {(x_drop * x + y_drop * y).to_fixed(1)}"
    expect tab.attribute(story.part(".cup"), "transform") == "translate({place}) rotate(0) scale(1)"
  }
}
