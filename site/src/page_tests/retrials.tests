// A napkin's story is the same game, begins afresh, and leaves the first story alone.
import test_tabs { css, open_tab, wait }
import ../physics/wobble { Leg }
import ../testing/answers { cm, story_of, total }
import ../testing/helpers { scroll_to_step, tied }
import ../testing/snapshots { Observer }

with test_tabs

test "each leg leads through the same game to an accident of its own" {
  set_time_limit(120s)
  (leg, tiles, culprit, stain, tally) = each(
    ("front", 17, "Ramón", "-208.0 206.0", "18.0 cm 65.2 cm 13.1 cm 8.7 cm"),
    ("right", 24, "Yesenia", "-112.0 352.0", "11.3 cm 10.0 cm 33.3 cm 28.9 cm"),
    ("back", 13, "Ramón", "-272.0 412.0", "14.6 cm 51.3 cm 11.5 cm 8.0 cm"),
    ("left", 19, "Don Fello", "272.0 412.0", "11.3 cm 1.7 cm 19.7 cm 25.6 cm"),
  )
  tab = open_tab("/")
  tab.click(css(".at-{leg}"))
  wait(100ms)
  expect tab.bounding_box(css("#retrial")).y.abs() < 1.0
  expect tab.attribute(css("#retrial .wedged"), "data-leg") == leg

  plays = tab.texts(css("#retrial .turn h3"))
  expect plays == tab.texts(css("#original .turn h3"))[..plays.size]
  scroll_to_step(tab, "retrial", F64(plays.size) + 4.9)
  expect tab.count(css("#retrial .hop")) == tiles and tab.count(css("#retrial .dot")) == tiles
  expect tab.attribute(css("#retrial .stain"), "transform") == "translate({stain}) scale(1)"
  expect tab.texts(css("#retrial .tally b")).join(" ") == tally
  expect tab.has_text(css("#retrial .notice"), tied("with {25 - tiles} tile"))
  expect tab.texts(css(".verdict h2")) == ["It was Yesenia", "It was {culprit}"]
  expect tab.texts(css("#retrial .verdict h3"))[0]
    == (if culprit == "Ramón" { "Caught" } else { "Cleared" })
}

test "moving the napkin starts the game over, and a leg that's tried twice is listed once" {
  tab = open_tab("/")
  tab.press_in(css(".at-left"), "enter")
  expect tab.is_focused(css("#retrial"))
  for leg in ["back", "back", "left"] {
    scroll_to_step(tab, "retrial", 9.0)
    expect tab.count(css("#retrial .laid")) == 8
    tab.click(css("#retrial + .repair .at-{leg}"))
    wait(100ms)
    expect tab.bounding_box(css("#retrial")).y.abs() < 1.0
    expect tab.count(css("#retrial .laid")) == 0
  }

  expect tab.texts(css(".ending + .summary")) == [
    "Tile 25, onto Don Fello’s Sunday hat. Yesenia, 41%.",
    "Tile 13, onto Yesenia’s white sneakers. Ramón, 60%.",
    "Tile 19, onto Don Fello’s two-tone shoes. Don Fello, 44%.",
  ]
  expect tab.has_text(css(".repair"), "you have 14 squares left to try")
}

test "moving the napkin leaves nothing of the last accident, and lists every one that was tried" {
  set_time_limit(120s)
  tab = open_tab("/")
  for i, leg in Leg.all {
    story = story_of(leg, 12)
    tab.press_in(css("#original + .repair .at-{leg.name}"), "enter")
    wait(100ms)
    expect tab.count(css(".at-{leg.name}[aria-pressed=true]")) == 2
    expect tab.count(css(".repair [aria-pressed=true]")) == 2
    expect tab.attribute(css("#retrial + .repair .wedged"), "data-leg") == leg.name
    expect tab.has_text(css("#retrial + .repair"), "have {15 - i} squares left")

    fresh = story.open()
    for reader in [tab, fresh] { reader.press_in(story.part(".ledger summary"), "enter") }
    expect tab.texts(css("#retrial")) == fresh.texts(css("#retrial"))
    expect tab.attribute(story.part(".whole .centimeters [data-words]"), "data-words")
      == tied(cm(total(story.rows())))
    fresh.close()
  }

  expect tab.texts(css(".square:has(.ending)")) == [
    "No napkin Spilled Tile 25, onto Don Fello’s Sunday hat. Yesenia, 41%.",
    "12 mm, front leg Spilled Tile 17, onto the bachata speaker. Ramón, 62%.",
    "12 mm, right leg Spilled Tile 24, onto the dog’s water dish. Yesenia, 40%.",
    "12 mm, back leg Spilled Tile 13, onto Yesenia’s white sneakers. Ramón, 60%.",
    "12 mm, left leg Spilled Tile 19, onto Don Fello’s two-tone shoes. Don Fello, 44%.",
  ]
}

test "a napkin leaves the first story as it was" {
  set_time_limit(120s)
  tab = open_tab("/")
  var observer = Observer(tab)
  scroll_to_step(tab, "original", 31.25)
  before = observer.snapshot("#original")
  tab.click(css(".at-back"))
  scroll_to_step(tab, "original", 31.25)
  expect observer.snapshot("#original").changes_since(before) == []
}
