// Where "Skip to the ending" stops, and that it does nothing but scroll.
import test_tabs { BrowserTab, css, open_blank_tab, wait }
import ../dominoes/players { Player }
import ../testing/answers { Story, cm, story_of, total }
import ../testing/helpers { scroll_to_section, wedge }
import ../testing/snapshots { Observer }

with test_tabs

const skip = "Skip to the ending"

fn expect_played(tab: BrowserTab, story: Story, tiles: Int) {
  played = story.rows().filter(row => row.number <= tiles)
  expect tab.count(story.part(".laid")) == tiles
  expect tab.texts(story.part(".tally b"))
    == Player.all.map(player => cm(total(played.filter(row => row.player == player))))
}

test "a skip stops just before the last slam, and the story goes on or back from there" {
  set_time_limit(5m)
  (width, height) = each((1280, 800), (390, 800), (740, 360), (320, 200))
  story = story_of(:left, 2)
  tab = open_blank_tab()
  tab.resize(width, height)
  tab.visit("/")
  expect tab.count(css(".skip")) == 0
  wedge(tab, :left, 2)
  button = tab.bounding_box(skip)
  expect 0.0 <= button.y <= F64(height) - button.height

  if width == 1280 { tab.press_in(skip, "enter") } else { tab.tap(skip) }
  wait(100ms)
  expect tab.is_focused(css("#last-tile"))
  expect tab.texts(css("#retrial .current :is(.kicker, h3)"))
    == ["Tile 21", "Don Fello raps down the 1‑0."]
  expect_played(tab, story, 20)

  // On an upright phone, the stage covers the top three fifths. The smallest window is lower than
  // the card, so there its figures come into view later.
  top = if width < height { 0.6 * F64(height) } else { 0.0 }
  shown = if height == 200 { ":is(p, h3)" } else { ".placard" }
  for line in tab.bounding_boxes(css("#last-tile {shown}")) {
    expect top <= line.y <= F64(height) - line.height
  }

  scroll_to_section(tab, "#retrial .notice:nth-last-child(2)", 0.0)
  expect tab.attribute(story.part(".stain"), "transform") == "translate(116.0 366.0) scale(1)"
  expect_played(tab, story, 21)
  scroll_to_section(tab, "#retrial", 0.0)
  expect_played(tab, story, 0)
}

test "a skip leaves the replay just as scrolling there does, and scrolling back undoes it" {
  set_time_limit(10m)
  (story, is_still) = each((story_of(:front, 4), false), (story_of(:right, 4), true))
  tab = story.open()
  tab.set_reduced_motion(is_still)
  var observer = Observer(tab)
  beginning = observer.snapshot("#retrial .replay")

  tab.press_in(skip, "enter")
  wait(100ms)
  (skipped, top) = (observer.snapshot("#retrial .replay"), tab.bounding_box(css("#last-tile")).y)

  // With reduced motion, a step's one picture is of how it ends.
  expect_played(tab, story, if is_still { 25 } else { 24 })

  scroll_to_section(tab, "#retrial", 0.0)
  expect observer.snapshot("#retrial .replay").changes_since(beginning) == []
  scroll_to_section(tab, "#last-tile", top)
  expect observer.snapshot("#retrial .replay").changes_since(skipped) == []
}
