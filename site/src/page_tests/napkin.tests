import test_tabs { BrowserTab, css, open_tab, wait }
import ../physics/wobble { Leg }
import ../testing/answers { cm, story_of, total }
import ../testing/boxes { is_alone }
import ../testing/helpers { scroll_to_section, scroll_to_step, tied }

with test_tabs

test "each leg leads through the same game to an accident of its own" {
  set_time_limit(120s)
  (leg, tiles, culprit, stain, tally) = each(
    ("front", 17, "Ramón", "-208.0 206.0", "18.0 cm 65.2 cm 13.1 cm 8.7 cm"),
    ("right", 24, "Yesenia", "-112.0 352.0", "11.3 cm 10.0 cm 33.3 cm 28.9 cm"),
    ("back", 13, "Ramón", "-272.0 412.0", "14.6 cm 51.3 cm 11.5 cm 8.0 cm"),
    ("left", 19, "Don Fello", "272.0 412.0", "11.3 cm 1.7 cm 19.7 cm 25.6 cm"),
  )
  tab = open_tab("/")
  tab.click(css(".at-{leg}"))
  wait(100ms)
  expect tab.bounding_box(css("#retrial")).y.abs() < 1.0
  expect tab.attribute(css("#retrial .wedged"), "data-leg") == leg

  plays = tab.texts(css("#retrial .turn h3"))
  expect plays == tab.texts(css("#original .turn h3"))[..plays.size]
  scroll_to_step(tab, "retrial", F64(plays.size) + 4.9)
  expect tab.count(css("#retrial .hop")) == tiles and tab.count(css("#retrial .dot")) == tiles
  expect tab.attribute(css("#retrial .stain"), "transform") == "translate({stain}) scale(1)"
  expect tab.texts(css("#retrial .tally b")).join(" ") == tally
  expect tab.has_text(css("#retrial .notice"), tied("with {25 - tiles} tile"))
  expect tab.texts(css(".verdict h2")) == ["It was Yesenia", "It was {culprit}"]
  expect tab.texts(css("#retrial .verdict h3"))[0]
    == (if culprit == "Ramón" { "Caught" } else { "Cleared" })
}

test "moving the napkin starts the game over, and a leg that's tried twice is listed once" {
  tab = open_tab("/")
  tab.press_in(css(".at-left"), "enter")
  expect tab.is_focused(css("#retrial"))
  for leg in ["back", "back", "left"] {
    scroll_to_step(tab, "retrial", 9.0)
    expect tab.count(css("#retrial .laid")) == 8
    tab.click(css("#retrial + .repair .at-{leg}"))
    wait(100ms)
    expect tab.bounding_box(css("#retrial")).y.abs() < 1.0
    expect tab.count(css("#retrial .laid")) == 0
  }

  expect tab.texts(css(".ending + .summary")) == [
    "Tile 25, onto Don Fello’s Sunday hat. Yesenia, 41%.",
    "Tile 13, onto Yesenia’s white sneakers. Ramón, 60%.",
    "Tile 19, onto Don Fello’s two-tone shoes. Don Fello, 44%.",
  ]
  expect tab.has_text(css(".repair"), "you have 14 squares left to try")
}

test "in a window of any size, each leg's button is clear of the others and of the words" {
  set_time_limit(5m)
  tab = open_tab("/")
  tab.press_in(css(".at-back"), "enter")
  var crowded = List<(Int, Int)>()
  for width in [320, 360, 480, 568, 580, 640, 740, 1024, 1920] {
    for height in [260, 360, 568, 1080] {
      tab.resize(width, height)
      boxes = tab.bounding_boxes(css(".workbench button, .invitation, .ledger, .replay, footer"))
      is_clear = tab.bounding_boxes(css(".workbench button")).all(button => {
        is_inside = button.x >= 0.0 and button.x + button.width <= F64(width)
        is_inside and is_alone(button, boxes)
      })

      if not is_clear or tab.overflows_horizontally(css(".folds, .folds label")) {
        crowded.push((width, height))
      }
    }
  }

  expect crowded == []
}

// `hover` fails if anything is drawn over the napkin, apart from the foot that stands on it.
fn expect_napkin(tab: BrowserTab, drawing: Str, leg: Str, window_width: Int) {
  target = css("{drawing} .wedged[data-leg={leg}]")
  (napkin, bone) =
    (tab.bounding_box(target), tab.bounding_box(css("{drawing} .leg[data-leg={leg}]")))

  // A leg's box has just the line down its middle, which ends at the top of the napkin.
  expect napkin.width >= 30.0 and napkin.x < bone.x < napkin.x + napkin.width
  expect (bone.y + bone.height - napkin.y).abs() < napkin.height / 4.0
  expect 0.0 <= napkin.x <= F64(window_width) - napkin.width
    and 0.0 <= napkin.y <= 800.0 - napkin.height
  tab.hover(target)
  for label in ["Back leg", "12 mm"] {
    expect tab.count(css("{drawing} .inset [data-words='{label}']")) == Int(leg == "back")
  }
}

test "each leg's napkin can be seen under it, in the replay and on the workbench" {
  set_time_limit(5m)
  wedged = each(Leg.front, Leg.right, Leg.back, Leg.left)
  (tab, leg) = (story_of(wedged, 12).open(), wedged.name)
  turns = F64(tab.count(css("#retrial .turn")))

  // During a slam, the dog or a player may pass in front of the three that are on the open floor.
  slams: List<F64> = if leg == "back" { [1.5, 2.5, 3.5, 4.5] } else { [] }
  for (width, line) in [(1280, 400.0), (390, 640.0)] {
    tab.resize(width, 800)
    for step in slams + [0.5, turns + 1.1, turns + 2.9] {
      scroll_to_step(tab, "retrial", step, reading_line: line)
      expect_napkin(tab, "#retrial .scene", leg, width)
    }

    scroll_to_section(tab, "#retrial + .repair .workbench", 50.0)
    expect_napkin(tab, "#retrial + .repair", leg, width)
  }
}

test "moving the napkin leaves nothing of the last accident, and lists every one that was tried" {
  set_time_limit(120s)
  tab = open_tab("/")
  for i, leg in Leg.all {
    story = story_of(leg, 12)
    tab.press_in(css("#original + .repair .at-{leg.name}"), "enter")
    wait(100ms)
    expect tab.count(css(".at-{leg.name}[aria-pressed=true]")) == 2
    expect tab.count(css(".repair [aria-pressed=true]")) == 2
    expect tab.attribute(css("#retrial + .repair .wedged"), "data-leg") == leg.name
    expect tab.has_text(css("#retrial + .repair"), "have {15 - i} squares left")

    fresh = story.open()
    for reader in [tab, fresh] { reader.press_in(story.part(".ledger summary"), "enter") }
    expect tab.texts(css("#retrial")) == fresh.texts(css("#retrial"))
    expect tab.attribute(story.part(".whole .centimeters [data-words]"), "data-words")
      == tied(cm(total(story.rows())))
    fresh.close()
  }

  expect tab.texts(css(".square:has(.ending)")) == [
    "No napkin Spilled Tile 25, onto Don Fello’s Sunday hat. Yesenia, 41%.",
    "12 mm, front leg Spilled Tile 17, onto the bachata speaker. Ramón, 62%.",
    "12 mm, right leg Spilled Tile 24, onto the dog’s water dish. Yesenia, 40%.",
    "12 mm, back leg Spilled Tile 13, onto Yesenia’s white sneakers. Ramón, 60%.",
    "12 mm, left leg Spilled Tile 19, onto Don Fello’s two-tone shoes. Don Fello, 44%.",
  ]
}
