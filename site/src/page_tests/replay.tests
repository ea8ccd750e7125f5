import test_tabs { css, open_tab }
import ../paint/spot { Spot }
import ../testing/answers { first_story, main_stories, story_of }
import ../testing/helpers { gap_to_cup, numbers_in, pips, scroll_to_step }

with test_tabs

test "a turn's card says what was played, why, and what the cup did" {
  tab = open_tab("/")
  scroll_to_step(tab, "original", 2.5)
  expect tab.texts(css(".current h3")) == ["Yesenia slaps down the 6‑5."]
  expect tab.texts(css(".current dd")) == ["143 newtons", "4.8 cm", "31.6 cm"]

  reasons = tab.texts(css(".turn .words"))
  expect reasons.size == 28
  expect reasons[1] == "The 6‑5 leaves a 5 and a 6 open. The 6‑3 would have ended 36 points worse."
  expect reasons[8] == "The line wants a 6 or a 2, and no other tile will do."
  expect reasons[16] == "That leaves Yesenia with nothing to play."
  expect reasons[17].starts_with("The line wants a 1 or a 2, and there’s none")
  expect reasons[27] == "It fits both ends: ¡capicúa! Doña Tata and Yesenia win 24 points."
}

test "the tally counts a hop once the cup has landed, and counts back down" {
  tab = open_tab("/")
  scroll_to_step(tab, "original", 29.5)
  expect tab.texts(css(".tally b")) == ["12.8 cm", "4.6 cm", "31.5 cm", "28.8 cm"]
  expect tab.name_of(css(".tally .by-tata .hand")) == "No tiles"
  expect tab.name_of(css(".tally .by-ramon .hand")) == "5‑5"
  scroll_to_step(tab, "original", 2.7)
  expect tab.texts(css(".tally b")) == ["0.0 cm", "0.9 cm", "4.8 cm", "0.0 cm"]
  scroll_to_step(tab, "original", 2.5)
  expect tab.texts(css(".tally b")) == ["0.0 cm", "0.9 cm", "0.0 cm", "0.0 cm"]
}

test "a slam tips the top, and leaves a tile, a ring and the cup where they belong" {
  tab = open_tab("/")
  resting = tab.attribute(css(".top"), "transform")
  scroll_to_step(tab, "original", 2.45)
  expect tab.attribute(css(".top"), "transform") != resting
  scroll_to_step(tab, "original", 2.98)
  expect tab.attribute(css(".top"), "transform") == resting
  expect tab.count(css(".top .laid")) == 2 and tab.count(css(".top .ring")) == 2
  expect tab.count(css(`.top .ring[cx="42"][cy="37"]`)) == 1

  // The cup is at (51, 84), so it's drawn 33 × 0.46 to the left and 135 × 0.2714 down.
  expect tab.attribute(css(".cup"), "transform") == "translate(-15.2 36.6) rotate(0) scale(1)"
}

test "the dog jumps at a hard slam, and stays down for a pass" {
  tab = open_tab("/")
  asleep = tab.attribute(css(".dog"), "transform")
  scroll_to_step(tab, "original", 1.5)
  expect tab.attribute(css(".dog"), "transform") != asleep
  scroll_to_step(tab, "original", 18.5)
  expect tab.attribute(css(".dog"), "transform") == asleep
}

test "the dog is awake from the fall until the street has gone, and asleep again on the way back" {
  set_time_limit(120s)
  story = each(main_stories)
  tab = story.open()
  fall = F64(tab.count(story.part(".turn")) + 1)
  for step in [0.0, 0.5, 1.0, 1.5, 2.1].map(share => fall + share) + [0.5] {
    scroll_to_step(tab, story.id(), step)
    signs = [".dog .eye", ".dog [data-words=zzz]"].map(sign => tab.count(story.part(sign)))
    expect signs == (if step >= fall { [1, 0] } else { [0, 1] })
  }
}

test "the coffee lands on the hat, and scrolling back takes it off" {
  tab = open_tab("/")
  scroll_to_step(tab, "original", 30.5)
  expect tab.attribute(css(".stain"), "transform") == "translate(116.0 366.0) scale(1)"
  expect tab.has_text(css(".notice"), "It lands on Don Fello’s Sunday hat, just as the game ends.")
  scroll_to_step(tab, "original", 29.5)
  expect tab.count(css(".stain")) == 0
}

test "the tiles on the table and on the card have the pips that were played" {
  tab = open_tab("/")
  scroll_to_step(tab, "original", 10.9)
  expect pips(tab, ".current .played") == [4, 3]
  for (number, inner, outer) in [(2, 6, 5), (3, 5, 1), (7, 0, 2), (10, 3, 4)] {
    expect pips(tab, ".laid:nth-of-type({number})") == [inner, outer]
  }
}

test "a tile is drawn clear of the cup on its way to the line" {
  set_time_limit(120s)
  (story, number) = each((story_of(:right, 12), 2), (first_story, 2), (story_of(:front, 12), 1))
  (tab, (x, y)) = (story.open(), story.landings[number - 1])
  for tick in 620..=800 by 15 {
    scroll_to_step(tab, story.id(), F64(number) + F64(tick) / 1000.0)
    matrix = numbers_in(tab, story.part(".laid:last-child"), "transform")
    (along, middle) = (Spot(matrix[0], matrix[1]), Spot(matrix[4], matrix[5]))
    expect gap_to_cup(middle, along, Spot(F64(x), F64(y))) > 0.0
  }
}
