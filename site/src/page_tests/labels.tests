// Checks that Exhibit A's flags, labels and ruler can be seen once it has settled.
import test_tabs { BoundingBox, BrowserTab, css }
import ../paint/spot { Spot }
import ../testing/answers { Story, hops, journeys, story_of }
import ../testing/boxes { are_apart, grown, is_within, resized }
import ../testing/helpers { numbers_in, scroll_to_section }

with test_tabs

// "The rings" is the last step but one.
fn settle(tab: BrowserTab, story: Story, from_end: Int) {
  step = "#{story.id()} .steps > li:nth-last-child({from_end})"
  line = tab.bounding_box(css("#reading-line")).y
  scroll_to_section(tab, step, line - 0.7 * tab.bounding_box(css(step)).height)
}

test "with 12 mm under the front leg, both flags, the ruler and the seven labels are on the screen" {
  set_time_limit(120s)
  story = story_of(:front, 12)
  tab = story.open()
  for (width, height) in [(412, 915), (360, 800), (1280, 1024)] {
    window = resized(tab, width, height)
    settle(tab, story, 2)
    signs = tab.bounding_boxes(story.part(":is(.flag rect, .ruler, .hop-label)"))
    expect signs.size == 2 + 1 + 7
    expect signs.filter(sign => not is_within(grown(sign, 2.0), window)) == []
  }
}

// Any window shows the square in the middle of the scene, and some window shows no more on each
// side. It's 1000 across in the drawing, where no line reaches more than 3 outside its box.
fn expect_in_view_and_apart(tab: BrowserTab, story: Story, selector: Str) {
  scene = tab.bounding_box(story.part(".scene"))
  side = min(scene.width, scene.height)
  frame = BoundingBox {
    x: scene.x + (scene.width - side) / 2.0,
    y: scene.y + (scene.height - side) / 2.0,
    width: side,
    height: side,
  }

  signs = tab.bounding_boxes(story.part(":is({selector}, .ruler, .ruler + [data-words])"))
    .map(sign => grown(sign, 3.0 * side / 1000.0))
  expect signs.filter(sign => not is_within(sign, frame)) == []
  expect are_apart(signs)
}

fn ends(tab: BrowserTab, line: Str) -> (Spot, Spot) {
  [x, y, to_x, to_y] = numbers_in(tab, line, "d") else panic("a line has two ends")
  (Spot(x, y), Spot(to_x, to_y))
}

test "in every story, each label is in view in any window, clear of the rest, and points at its place" {
  set_time_limit(120s)
  story = each(journeys)
  (tab, rows) = (story.open(), hops(story.rows()))
  settle(tab, story, 2)
  expect_in_view_and_apart(tab, story, ".flag rect, .hop-label")

  strokes = rows.map(row => ends(tab, story.part(".hop[data-tile='{row.number}']")))
  for i, place in [strokes[0].0, strokes[strokes.size - 1].1] {
    flag = ":nth-child({i + 1} of .flag)"
    (foot, top) = ends(tab, story.part("{flag} path"))
    [x, y] = ["x", "y"].map(name => numbers_in(tab, story.part("{flag} rect"), name)[0])
      else panic("there are two")
    expect foot == place and top.minus(Spot(x + 78.0, y + 25.0)).length() < 0.1

    // The flag doesn't hide the place that it marks.
    expect (top.x - foot.x).abs() > 78.0 or (top.y - foot.y).abs() > 25.0
  }

  var drawn = 0
  for i, row in reverse rows {
    if row.length < 40 { continue }
    drawn += 1
    label = ":nth-child({drawn} of :has(> .hop-label))"
    (foot, top) = ends(tab, story.part("{label} > path"))
    expect foot.minus(strokes[i].0.toward(strokes[i].1, 0.5)).length() < 0.2
    expect numbers_in(tab, story.part("{label} > .hop-label"), "transform") == [top.x, top.y]
  }

  settle(tab, story, 1)
  expect_in_view_and_apart(
    tab,
    story,
    ".leverage > g, .downhill, [data-words='Short leg'], [data-words='Downhill']",
  )
}
