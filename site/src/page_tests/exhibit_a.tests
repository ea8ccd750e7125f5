// Exhibit A's rings, strokes, flags and labels, and its seesaw or its slope.
import test_tabs { BoundingBox, BrowserTab, css }
import ../dominoes/players { Player }
import ../paint/spot { Spot }
import ../testing/answers { Story, cm, first_story, hops, journeys, step_of_tile, story_of }
import ../testing/boxes { are_apart, grown, is_within, resized }
import ../testing/helpers { drawn_tile, numbers_in, scroll_to_section, scroll_to_step, tied }

with test_tabs

// Where the chart of the whole table puts a place.
fn overhead(place: (Int, Int)) -> Text {
  (x, y) = place
  "{(0.54 * F64(x - y)).to_fixed(1)} {(0.54 * F64(x + y)).to_fixed(1)}"
}

test "the ring chart has every hop in its player's color, and labels the long ones" {
  set_time_limit(120s)
  story = each(journeys)
  (tab, rows, last) = (story.open(), hops(story.rows()), step_of_tile(story.landings.size))
  scroll_to_step(tab, story.id(), last + 4.9)
  expect tab.count(story.part(".ring-chart .ring")) == rows.size
  expect tab.count(story.part(".hop")) == rows.size
  bold_rings = tab.count(story.part(".ring-chart .ring[stroke-width='4']"))
  expect bold_rings == (if story == story_of(:back, 4) { 0 } else { rows.size })
  for row in rows {
    expect tab.count(story.part(".ring-chart .ring[cx='{row.from.0}'][cy='{row.from.1}']")) == 1
    stroke = story.part(".by-{row.player.name} > .hop[data-tile='{row.number}']")
    expect tab.attribute(stroke, "d") == "M{overhead(row.from)} L{overhead(row.to)}"
  }

  // An edge runs diagonally, so 100 mm is 54 × √2 long.
  expect tab.attribute(story.part(".ruler"), "d") == "M-450 -420 v14 h76.4 v-14"

  scroll_to_step(tab, story.id(), last + 3.9)
  long = rows.filter(row => row.length >= 40).reversed()
  expect tab.texts(story.part(".hop-label")) == long.map(row => cm(row.length))
  for i, row in long {
    label = "#{story.id()} .by-{row.player.name}:nth-child({i + 1} of :has(> .hop-label))"
    expect drawn_tile(tab, label) == row.tile
  }

  expect ["Over!", "Safe"].map(word => tab.count(story.part(".flag + [data-words='{word}']")))
    == (if story.fate == :spilled { [1, 0] } else { [0, 1] })
  expect are_apart(tab.bounding_boxes(story.part(":is(.hop-label, .flag rect, .ruler)")))
}

test "the shortest trail's rings stay apart, and each stroke is as long as its hop" {
  set_time_limit(120s)
  story = story_of(:back, 4)
  (tab, rows) = (story.open(), hops(story.rows()))
  scroll_to_step(tab, story.id(), step_of_tile(25) + 3.9)

  // The nearest rings are 1.4 mm apart, so they have more table between them than line.
  for row in rows {
    ring = story.part(".ring-chart .ring[cx='{row.from.0}'][cy='{row.from.1}']")
    expect 0.5 < numbers_in(tab, ring, "stroke-width")[0] < 0.7
    expect numbers_in(tab, ring, "fill-opacity")[0] * F64(rows.size) < 0.5
  }

  // This trail runs straight down the screen, and the ruler is 100 mm long.
  scale = tab.bounding_box(story.part(".ruler")).width / 100.0
  for row in rows {
    stroke = tab.bounding_box(story.part(".hop[data-tile='{row.number}']"))
    expect (stroke.height / scale - F64(row.length)).abs() < 0.5
  }

  // A box leaves out a stroke's ends, so check that nothing rounds them, or covers them.
  rounded = ":is([stroke-linecap], .inked)"
  expect tab.count(story.part(":is(:has(> .hop) > {rounded}, {rounded}:has(.hop))")) == 0
  expect tab.count(story.part(".flag")) == 2 and tab.count(story.part(".flag circle")) == 0
}

test "the seesaw is drawn on its own table's legs, with each player's distance from it" {
  crosswise = ("M-486.0 0.0 L486.0 0.0", [127, 14, 190, 247])
  lengthwise = ("M0.0 486.0 L0.0 -486.0", [296, 254, 134, 120])
  (story, (line, levers)) = each(
    (first_story, crosswise),
    (story_of(:front, 12), lengthwise),
    (story_of(:right, 12), crosswise),
    (story_of(:back, 12), lengthwise),
    (story_of(:left, 12), crosswise),
    (story_of(:front, 6), lengthwise),
  )
  tab = story.open()
  scroll_to_step(tab, story.id(), step_of_tile(story.landings.size) + 4.9)
  expect tab.attribute(story.part(".hinge"), "d") == line
  for i, player in Player.all {
    tag = story.part(".leverage.by-{player.name} [data-words]")
    expect tab.attribute(tag, "data-words") == tied(cm(levers[i]))

    // The dotted line runs straight from the player's favorite spot to the hinge.
    (x, y) = [(120, -300), (-190, 170), (40, 230), (260, 90)][i]
    foot = if line == crosswise.0 { ((x - y) / 2, (y - x) / 2) } else { ((x + y) / 2, (x + y) / 2) }
    dotted = story.part(".leverage.by-{player.name} > [stroke-dasharray]")
    expect tab.attribute(dotted, "d") == "M{overhead((x, y))} L{overhead(foot)}"
  }
}

test "a table that leans has an arrow to its front leg in place of the seesaw" {
  story = story_of(:back, 4)
  tab = story.open()
  scroll_to_step(tab, story.id(), step_of_tile(25) + 4.9)
  expect tab.texts(story.part(".notice:last-child h2")) == ["The lean"]
  expect tab.attribute(story.part(".downhill"), "transform")
    == "translate({overhead((350, 350))}) rotate(90)"
  expect tab.count(story.part(":is(.hinge, .leverage)")) == 0
}

// "The rings" is the last step but one.
fn settle(tab: BrowserTab, story: Story, from_end: Int) {
  step = "#{story.id()} .steps > li:nth-last-child({from_end})"
  line = tab.bounding_box(css("#reading-line")).y
  scroll_to_section(tab, step, line - 0.7 * tab.bounding_box(css(step)).height)
}

test "with 12 mm under the front leg, both flags, the ruler and the seven labels are on the screen" {
  set_time_limit(120s)
  story = story_of(:front, 12)
  tab = story.open()
  for (width, height) in [(412, 915), (360, 800), (1280, 1024)] {
    window = resized(tab, width, height)
    settle(tab, story, 2)
    signs = tab.bounding_boxes(story.part(":is(.flag rect, .ruler, .hop-label)"))
    expect signs.size == 2 + 1 + 7
    expect signs.filter(sign => not is_within(grown(sign, 2.0), window)) == []
  }
}

// Any window shows the square in the middle of the scene, and some window shows no more on each
// side. It's 1000 across in the drawing, where no line reaches more than 3 outside its box.
fn expect_in_view_and_apart(tab: BrowserTab, story: Story, selector: Str) {
  scene = tab.bounding_box(story.part(".scene"))
  side = min(scene.width, scene.height)
  frame = BoundingBox {
    x: scene.x + (scene.width - side) / 2.0,
    y: scene.y + (scene.height - side) / 2.0,
    width: side,
    height: side,
  }

  signs = tab.bounding_boxes(story.part(":is({selector}, .ruler, .ruler + [data-words])"))
    .map(sign => grown(sign, 3.0 * side / 1000.0))
  expect signs.filter(sign => not is_within(sign, frame)) == []
  expect are_apart(signs)
}

fn ends(tab: BrowserTab, line: Str) -> (Spot, Spot) {
  [x, y, to_x, to_y] = numbers_in(tab, line, "d") else panic("a line has two ends")
  (Spot(x, y), Spot(to_x, to_y))
}

test "in every story, each label is in view in any window, clear of the rest, and points at its place" {
  set_time_limit(120s)
  story = each(journeys)
  (tab, rows) = (story.open(), hops(story.rows()))
  settle(tab, story, 2)
  expect_in_view_and_apart(tab, story, ".flag rect, .hop-label")

  strokes = rows.map(row => ends(tab, story.part(".hop[data-tile='{row.number}']")))
  for i, place in [strokes[0].0, strokes[strokes.size - 1].1] {
    flag = ":nth-child({i + 1} of .flag)"
    (foot, top) = ends(tab, story.part("{flag} path"))
    [x, y] = ["x", "y"].map(name => numbers_in(tab, story.part("{flag} rect"), name)[0])
      else panic("there are two")
    expect foot == place and top.minus(Spot(x + 78.0, y + 25.0)).length() < 0.1

    // The flag doesn't hide the place that it marks.
    expect (top.x - foot.x).abs() > 78.0 or (top.y - foot.y).abs() > 25.0
  }

  var drawn = 0
  for i, row in reverse rows {
    if row.length < 40 { continue }
    drawn += 1
    label = ":nth-child({drawn} of :has(> .hop-label))"
    (foot, top) = ends(tab, story.part("{label} > path"))
    expect foot.minus(strokes[i].0.toward(strokes[i].1, 0.5)).length() < 0.2
    expect numbers_in(tab, story.part("{label} > .hop-label"), "transform") == [top.x, top.y]
  }

  settle(tab, story, 1)
  expect_in_view_and_apart(
    tab,
    story,
    ".leverage > g, .downhill, [data-words='Short leg'], [data-words='Downhill']",
  )
}
