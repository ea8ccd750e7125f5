// Reads back the tally, the cup and the ring chart, in all seventeen stories.
import test_tabs
import ../dominoes/players { Player }
import ../testing/answers { Story, cm, first_story, hops, journeys, stories, story_of, total }
import ../testing/boxes { are_apart }
import ../testing/helpers { drawn_tile, numbers_in, scroll_to_step, tied }

with test_tabs

// There's a pass before tiles 18, 20 and 25.
fn step_of_tile(number: Int) -> F64 { F64(number + [18, 20, 25].count(after => after <= number)) }

// A millimeter of x or y is drawn 0.265 lower, give or take the slope of that story's table.
fn drops(story: Story) -> (F64, F64) {
  napkin = story.napkin else return (0.2714, 0.2714)
  lift = 0.0016 * F64(napkin.fold)
  (0.2714 - lift * F64(napkin.leg.x), 0.2714 - lift * F64(napkin.leg.y))
}

test "after each tile, the tally, the hands, the rings and the cup are as the game has left them" {
  set_time_limit(120s)
  story = each(stories)
  (x_drop, y_drop) = drops(story)
  (tab, rows) = (story.open(), story.rows())
  for row in rows {
    hand = story.part(".tally .by-{row.player.name} .hand")
    expect tab.name_of(hand).contains(row.tile)
    scroll_to_step(tab, story.id(), step_of_tile(row.number) + 0.98)
    expect not tab.name_of(hand).contains(row.tile)

    played = rows[..row.number]
    expect tab.texts(story.part(".tally b"))
      == Player.all.map(player => cm(total(played.filter(other => other.player == player))))
    expect tab.count(story.part(".top .laid")) == row.number
    expect tab.count(story.part(".top .ring")) == hops(played).size
    expect tab.count(story.part(".top .ring[cx='{row.from.0}'][cy='{row.from.1}']"))
      == Int(row.to != row.from)

    (x, y) = (F64(row.to.0), F64(row.to.1))
    place = "{(0.46 * (x - y)).to_fixed(1)} {(x_drop * x + y_drop * y).to_fixed(1)}"
    expect tab.attribute(story.part(".cup"), "transform") == "translate({place}) rotate(0) scale(1)"
  }
}

// Where the chart of the whole table puts a place.
fn overhead(place: (Int, Int)) -> Text {
  (x, y) = place
  "{(0.54 * F64(x - y)).to_fixed(1)} {(0.54 * F64(x + y)).to_fixed(1)}"
}

test "the ring chart has every hop in its player's color, and labels the long ones" {
  set_time_limit(120s)
  story = each(journeys)
  (tab, rows, last) = (story.open(), hops(story.rows()), step_of_tile(story.landings.size))
  scroll_to_step(tab, story.id(), last + 4.9)
  expect tab.count(story.part(".ring-chart .ring")) == rows.size
  expect tab.count(story.part(".hop")) == rows.size
  bold_rings = tab.count(story.part(".ring-chart .ring[stroke-width='4']"))
  expect bold_rings == (if story == story_of(:back, 4) { 0 } else { rows.size })
  for row in rows {
    expect tab.count(story.part(".ring-chart .ring[cx='{row.from.0}'][cy='{row.from.1}']")) == 1
    stroke = story.part(".by-{row.player.name} > .hop[data-tile='{row.number}']")
    expect tab.attribute(stroke, "d") == "M{overhead(row.from)} L{overhead(row.to)}"
  }

  scroll_to_step(tab, story.id(), last + 3.9)
  long = rows.filter(row => row.length >= 40).reversed()
  expect tab.texts(story.part(".hop-label")) == long.map(row => cm(row.length))
  for i, row in long {
    label = "#{story.id()} .by-{row.player.name}:nth-child({i + 1} of :has(> .hop-label))"
    expect drawn_tile(tab, label) == row.tile
  }

  expect ["Over!", "Safe"].map(word => tab.count(story.part(".flag + [data-words='{word}']")))
    == (if story.fate == :spilled { [1, 0] } else { [0, 1] })
  expect are_apart(tab.bounding_boxes(story.part(":is(.hop-label, .flag rect, .ruler)")))
}

test "the shortest trail's rings stay apart, and each stroke is as long as its hop" {
  set_time_limit(120s)
  story = story_of(:back, 4)
  (tab, rows) = (story.open(), hops(story.rows()))
  scroll_to_step(tab, story.id(), step_of_tile(25) + 3.9)

  // The nearest rings are 1.4 mm apart, so they have more table between them than line.
  for row in rows {
    ring = story.part(".ring-chart .ring[cx='{row.from.0}'][cy='{row.from.1}']")
    expect 0.5 < numbers_in(tab, ring, "stroke-width")[0] < 0.7
    expect numbers_in(tab, ring, "fill-opacity")[0] * F64(rows.size) < 0.5
  }

  // This trail runs straight down the screen, and the ruler is 100 mm long.
  scale = tab.bounding_box(story.part(".ruler")).width / 100.0
  for row in rows {
    stroke = tab.bounding_box(story.part(".hop[data-tile='{row.number}']"))
    expect (stroke.height / scale - F64(row.length)).abs() < 0.5
  }

  // A box leaves out a stroke's ends, so check that nothing rounds them, or covers them.
  rounded = ":is([stroke-linecap], .inked)"
  expect tab.count(story.part(":is(:has(> .hop) > {rounded}, {rounded}:has(.hop))")) == 0
  expect tab.count(story.part(".flag")) == 2 and tab.count(story.part(".flag circle")) == 0
}

test "the seesaw is drawn on its own table's legs, with each player's distance from it" {
  crosswise = ("M-486.0 0.0 L486.0 0.0", [127, 14, 190, 247])
  lengthwise = ("M0.0 486.0 L0.0 -486.0", [296, 254, 134, 120])
  (story, (line, levers)) = each(
    (first_story, crosswise),
    (story_of(:front, 12), lengthwise),
    (story_of(:right, 12), crosswise),
    (story_of(:back, 12), lengthwise),
    (story_of(:left, 12), crosswise),
    (story_of(:front, 6), lengthwise),
  )
  tab = story.open()
  scroll_to_step(tab, story.id(), step_of_tile(story.landings.size) + 4.9)
  expect tab.attribute(story.part(".hinge"), "d") == line
  for i, player in Player.all {
    tag = story.part(".leverage.by-{player.name} [data-words]")
    expect tab.attribute(tag, "data-words") == tied(cm(levers[i]))

    // The dotted line runs straight from the player's favorite spot to the hinge.
    (x, y) = [(120, -300), (-190, 170), (40, 230), (260, 90)][i]
    foot = if line == crosswise.0 { ((x - y) / 2, (y - x) / 2) } else { ((x + y) / 2, (x + y) / 2) }
    dotted = story.part(".leverage.by-{player.name} > [stroke-dasharray]")
    expect tab.attribute(dotted, "d") == "M{overhead((x, y))} L{overhead(foot)}"
  }
}

test "a table that leans has an arrow to its front leg in place of the seesaw" {
  story = story_of(:back, 4)
  tab = story.open()
  scroll_to_step(tab, story.id(), step_of_tile(25) + 4.9)
  expect tab.texts(story.part(".notice:last-child h2")) == ["The lean"]
  expect tab.attribute(story.part(".downhill"), "transform")
    == "translate({overhead((350, 350))}) rotate(90)"
  expect tab.count(story.part(":is(.hinge, .leverage)")) == 0
}
