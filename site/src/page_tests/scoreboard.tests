// The scoreboard's count, and each square's words, trail and fit.
import test_tabs { BrowserTab, css, open_blank_tab, open_tab, wait }
import ../physics/wobble { Leg, Napkin }
import ../testing/answers { Story, hops, retrials, stories }
import ../testing/boxes { are_apart, grown, is_within }
import ../testing/helpers { scroll_to_section, tied, wedge }

with test_tabs

fn square(leg: Leg, fold: Int) -> Text { "[data-square={leg.name}-{fold}]" }

fn score(tab: BrowserTab) -> Text { tab.texts(css(".count")).join(" ") }

test "a square counts once, an untried one gives nothing away, and pressing one wedges it" {
  set_time_limit(120s)
  tab = open_tab("/")
  wedged: List<(Leg, Int)> = [(:back, 12), (:right, 4), (:front, 4), (:right, 4)]
  for (leg, fold) in wedged { wedge(tab, leg, fold) }
  expect score(tab) == "3 of 16 tried, of which 2 kept the coffee."

  for leg in Leg.all {
    for fold in [2, 4, 6, 12].filter(fold => not wedged.has((leg, fold))) {
      untried = square(leg, fold)
      expect tab.name_of(css(untried)) == tied("{fold} mm, {leg.name} leg Not tried")
      expect tab.attribute(css(untried), "class") == "plain square"
      expect tab.count(css("{untried} :is(svg *, [data-ending])")) == 1
    }
  }

  tab.click(css(square(:back, 2)))
  wait(100ms)
  expect tab.bounding_box(css("#retrial")).y.abs() < 1.0 and tab.count(css("#retrial .laid")) == 0
  expect tab.texts(css(".folds label:has(:checked)")) == ["2 mm", "2 mm"]
  expect tab.texts(css("[aria-pressed=true]")) == ["2 mm back leg", "2 mm back leg"]
  expect score(tab) == "4 of 16 tried, of which 3 kept the coffee."
  expect tab.texts(css("[aria-current=true]"))
    == ["2 mm, back leg Saved Closest call: 6.9 cm, on tile 25."]
}

test "scrolling back keeps the board and the fold, and a reload forgets them" {
  set_time_limit(120s)
  tab = open_tab("/")
  tab.click(css(".at-back"))
  tab.click(css("#retrial + .repair label", text: "4 mm"))
  scroll_to_section(tab, "#opening", 0.0)
  expect score(tab) == "1 of 16 tried, of which 0 kept the coffee."
  expect tab.texts(css(".folds label:has(:checked)")) == ["4 mm", "4 mm"]

  tab.reload()
  expect tab.texts(css(".folds label:has(:checked)")) == ["12 mm"]
  expect tab.count(css(".scoreboard, #retrial")) == 0
  wedge(tab, :front, 2)
  expect score(tab) == "1 of 16 tried, of which 1 kept the coffee."
}

const full_board = """
  No napkin Spilled Tile 25, onto Don Fello’s Sunday hat. Yesenia, 41%.
  2 mm, front leg Saved Closest call: 10.0 cm, on tile 25.
  2 mm, right leg Saved Closest call: 1.0 cm, on tile 25.
  2 mm, back leg Saved Closest call: 6.9 cm, on tile 25.
  2 mm, left leg Spilled Tile 21, onto Don Fello’s Sunday hat. Don Fello, 43%.
  4 mm, front leg Cured The cup never moved.
  4 mm, right leg Saved Closest call: 1.3 cm, on tile 24.
  4 mm, back leg Saved Closest call: 30.5 cm, on tile 24.
  4 mm, left leg Spilled Tile 21, onto Don Fello’s Sunday hat. Don Fello, 44%.
  6 mm, front leg Saved Closest call: 23.9 cm, on tile 22.
  6 mm, right leg Spilled Tile 24, onto the dog’s water dish. Yesenia, 40%.
  6 mm, back leg Saved Closest call: 17.5 cm, on tile 24.
  6 mm, left leg Spilled Tile 21, onto Don Fello’s Sunday hat. Don Fello, 44%.
  12 mm, front leg Spilled Tile 17, onto the bachata speaker. Ramón, 62%.
  12 mm, right leg Spilled Tile 24, onto the dog’s water dish. Yesenia, 40%.
  12 mm, back leg Spilled Tile 13, onto Yesenia’s white sneakers. Ramón, 60%.
  12 mm, left leg Spilled Tile 19, onto Don Fello’s two-tone shoes. Don Fello, 44%.
  """

// Every square draws the table's corners 96 from its middle.
fn on_square(place: (Int, Int)) -> Text {
  (x, y) = (0.12 * F64(place.0), 0.12 * F64(place.1))
  "{(x - y).to_fixed(1)} {(x + y).to_fixed(1)}"
}

fn expect_trail(tab: BrowserTab, story: Story) {
  own = story.napkin.map(napkin => square(napkin.leg, napkin.fold)) else ".score"
  strokes = hops(story.rows())
    .map(row => ".by-{row.player.name}[d='M{on_square(row.from)} L{on_square(row.to)}']")
  expect tab.count(css("{own} .small-trail :is({strokes.join(", ")})")) == strokes.size
  expect tab.count(css("{own} .small-trail [class^=by-]")) == strokes.size
  expect tab.attribute(css("{own} .small-trail circle"), "transform")
    == "translate({on_square(story.landings[story.landings.size - 1])})"
}

// The border is 1 pixel wide on a phone, and wider elsewhere.
fn expect_room_for_words(tab: BrowserTab) {
  words = ":is(b, b span, .ending svg, .summary)"
  expect not tab.overflows_horizontally(css(".square :is(b, .summary)"))
  squares = tab.bounding_boxes(css(".square"))
  for box in tab.bounding_boxes(css(".square {words}")) {
    expect squares.any(own => is_within(grown(box, 4.0), own))
  }
}

test "on a phone, a square's figures are whole, and its words are 3 pixels from its border" {
  set_time_limit(120s)
  tab = open_tab("/")
  tab.resize(390, 800)
  wedge(tab, :right, 2)
  wedge(tab, :left, 2)
  expect tab.has_text(css(square(:right, 2)), "1.0\u{a0}cm, on tile\u{a0}25.")
  expect_room_for_words(tab)
}

test "on a small screen, all sixteen squares can be pressed and read, and eight keep the coffee" {
  set_time_limit(10m)
  tab = open_blank_tab()
  tab.add_touch_screen()
  tab.resize(320, 200)
  tab.visit("/")
  wedge(tab, :front, 12)
  last = Napkin(:left, 6)
  others = retrials.filter_map(story => story.napkin).filter(napkin => napkin != last)
  for i, napkin in others + [last] {
    if napkin == last {
      expect score(tab) == "15 of 16 tried, of which 8 kept the coffee."
      expect tab.texts(css("#retrial + .repair p"))
        == ["There’s more coffee, and you have 1 square left to try on the board below."]
    }

    target = css(square(napkin.leg, napkin.fold))
    if i % 3 == 0 { tab.press_in(target, "enter") } else { tab.tap(target) }
    expect tab.texts(css(".reminder")) == ["{napkin.fold} mm under the {napkin.leg.name} leg"]
  }

  expect score(tab) == "16 of 16 tried, of which 8 kept the coffee."
  expect tab.has_text(css("#retrial + .repair"), "That’s every leg and every fold.")
  for story in stories { expect_trail(tab, story) }

  for (width, height) in [(320, 200), (390, 800), (600, 800), (1121, 800)] {
    tab.resize(width, height)
    expect tab.texts(css(".square")).join("\n") == full_board
    expect not tab.overflows_horizontally(css("html, .scoreboard, .square"))
    expect_room_for_words(tab)
    squares = tab.bounding_boxes(css(".square"))
    expect are_apart(squares)
    for box in squares {
      expect 0.0 <= box.x <= F64(width) - box.width and box.height <= F64(height)
    }

    // The squares are painted a little askew, which adds up to a pixel or two to a box.
    trails = tab.bounding_boxes(css(".small-trail"))
    expect trails.all(trail => (trail.width - trails[0].width).abs() < 2.0)
  }
}
