// The street during a replay: the tally, the tiles, the cup and its rings, and the dog.
import test_tabs { css, open_tab }
import ../dominoes/players { Player }
import ../paint/spot { Spot }
import ../testing/answers {
  Story, cm, first_story, hops, main_stories, step_of_tile, stories, story_of, total,
}
import ../testing/helpers { gap_to_cup, numbers_in, pips, scroll_to_step }

with test_tabs

// A millimeter of x or y is drawn 0.265 lower, give or take the slope of that story's table.
fn drops(story: Story) -> (F64, F64) {
  napkin = story.napkin else return (0.2714, 0.2714)
  lift = 0.0016 * F64(napkin.fold)
  (0.2714 - lift * F64(napkin.leg.x), 0.2714 - lift * F64(napkin.leg.y))
}

test "after each tile, the tally, the hands, the rings and the cup are as the game has left them" {
  set_time_limit(120s)
  story = each(stories)
  (x_drop, y_drop) = drops(story)
  (tab, rows) = (story.open(), story.rows())
  for row in rows {
    hand = story.part(".tally .by-{row.player.name} .hand")
    expect tab.name_of(hand).contains(row.tile)
    scroll_to_step(tab, story.id(), step_of_tile(row.number) + 0.98)
    expect not tab.name_of(hand).contains(row.tile)

    played = rows[..row.number]
    expect tab.texts(story.part(".tally b"))
      == Player.all.map(player => cm(total(played.filter(other => other.player == player))))
    expect tab.count(story.part(".top .laid")) == row.number
    expect tab.count(story.part(".top .ring")) == hops(played).size
    expect tab.count(story.part(".top .ring[cx='{row.from.0}'][cy='{row.from.1}']"))
      == Int(row.to != row.from)

    (x, y) = (F64(row.to.0), F64(row.to.1))
    place = "{(0.46 * (x - y)).to_fixed(1)} {(x_drop * x + y_drop * y).to_fixed(1)}"
    expect tab.attribute(story.part(".cup"), "transform") == "translate({place}) rotate(0) scale(1)"
  }
}

test "the tally counts a hop once the cup has landed, and counts back down" {
  tab = open_tab("/")
  scroll_to_step(tab, "original", 29.5)
  expect tab.texts(css(".tally b")) == ["12.8 cm", "4.6 cm", "31.5 cm", "28.8 cm"]
  expect tab.name_of(css(".tally .by-tata .hand")) == "No tiles"
  expect tab.name_of(css(".tally .by-ramon .hand")) == "5‑5"
  scroll_to_step(tab, "original", 2.7)
  expect tab.texts(css(".tally b")) == ["0.0 cm", "0.9 cm", "4.8 cm", "0.0 cm"]
  scroll_to_step(tab, "original", 2.5)
  expect tab.texts(css(".tally b")) == ["0.0 cm", "0.9 cm", "0.0 cm", "0.0 cm"]
}

test "the dog jumps at a hard slam, and stays down for a pass" {
  tab = open_tab("/")
  asleep = tab.attribute(css(".dog"), "transform")
  scroll_to_step(tab, "original", 1.5)
  expect tab.attribute(css(".dog"), "transform") != asleep
  scroll_to_step(tab, "original", 18.5)
  expect tab.attribute(css(".dog"), "transform") == asleep
}

test "the dog is awake from the fall until the street has gone, and asleep again on the way back" {
  set_time_limit(120s)
  story = each(main_stories)
  tab = story.open()
  fall = F64(tab.count(story.part(".turn")) + 1)
  for step in [0.0, 0.5, 1.0, 1.5, 2.1].map(share => fall + share) + [0.5] {
    scroll_to_step(tab, story.id(), step)
    signs = [".dog .eye", ".dog [data-words=zzz]"].map(sign => tab.count(story.part(sign)))
    expect signs == (if step >= fall { [1, 0] } else { [0, 1] })
  }
}

test "the coffee lands on the hat, and scrolling back takes it off" {
  tab = open_tab("/")
  scroll_to_step(tab, "original", 30.5)
  expect tab.attribute(css(".stain"), "transform") == "translate(116.0 366.0) scale(1)"
  scroll_to_step(tab, "original", 29.5)
  expect tab.count(css(".stain")) == 0
}

test "the tiles on the table and on the card have the pips that were played" {
  tab = open_tab("/")
  scroll_to_step(tab, "original", 10.9)
  expect pips(tab, ".current .played") == [4, 3]
  for (number, inner, outer) in [(2, 6, 5), (3, 5, 1), (7, 0, 2), (10, 3, 4)] {
    expect pips(tab, ".laid:nth-of-type({number})") == [inner, outer]
  }
}

test "a tile is drawn clear of the cup on its way to the line" {
  set_time_limit(120s)
  (story, number) = each((story_of(:right, 12), 2), (first_story, 2), (story_of(:front, 12), 1))
  (tab, (x, y)) = (story.open(), story.landings[number - 1])
  for tick in 620..=800 by 15 {
    scroll_to_step(tab, story.id(), F64(number) + F64(tick) / 1000.0)
    matrix = numbers_in(tab, story.part(".laid:last-child"), "transform")
    (along, middle) = (Spot(matrix[0], matrix[1]), Spot(matrix[4], matrix[5]))
    expect gap_to_cup(middle, along, Spot(F64(x), F64(y))) > 0.0
  }
}

test "a slam's noise and its card's verb go by its force, and a pass makes no noise" {
  set_time_limit(120s)
  (tab, burst) = (open_tab("/"), css(".scene > [class^=by-] > [data-words]"))
  for (number, noise, verb) in [
    (1, "¡pum!", "thunders down"),
    (2, "¡plaf!", "slaps down"),
    (3, "¡tac!", "raps down"),
    (4, "toc", "sets down"),
    (25, "tic", "eases in"),
  ] {
    scroll_to_step(tab, "original", step_of_tile(number) + 0.5)
    expect tab.attribute(burst, "data-words") == noise and tab.bounding_box(burst).width > 0.0
    expect tab.has_text(css(".current h3"), verb)
  }

  scroll_to_step(tab, "original", 18.5)
  expect tab.texts(css(".current h3")) == ["Yesenia knocks."] and tab.count(burst) == 0
}

test "a screen reader hears the scene as the street, except while it shows Exhibit A" {
  set_time_limit(120s)
  street = "Four neighbors play dominoes outside a colmado"
  trail = "The cup’s trail, seen from above"

  // Step 30 is "The damage", 31 "The rings" and 32 "The seesaw". The cured story ends at 30.
  (story, names) = each(
    (first_story, [(0, street), (30, street), (31, trail), (32, trail), (30, street)]),
    (story_of(:front, 4), [(0, street), (29, street), (30, street), (31, street), (32, street)]),
  )
  tab = story.open()
  for (step, name) in names {
    scroll_to_step(tab, story.id(), F64(step) + 0.5)
    expect tab.name_of(story.part(".scene")) == name
  }
}
