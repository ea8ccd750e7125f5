// Exhibit B's finding, and its dots of force against quality.
import test_tabs { css, role, wait }
import ../paint/spot { Spot }
import ../testing/answers { first_story, main_stories, slam_tip, story_of }
import ../testing/helpers { measures, numbers_in, scroll_to_section, tied }

with test_tabs

test "Exhibit B's finding counts only the slams before the spill" {
  (story, force, plays) = each(
    (first_story, 295, 6),
    (story_of(:front, 12), 301, 5),
    (story_of(:right, 12), 295, 6),
    (story_of(:back, 12), 290, 4),
    (story_of(:left, 12), 301, 5),
  )
  expect story.open().texts(story.part(".exhibit-b .finding")) == [
    "Ramón hits hardest, at {force} newtons a tile, and had a choice on 1 of those {plays} plays. "
      + "The best play was Doña Tata’s 6‑1. It was worth 104 points, and took 56 newtons.",
  ]
}

test "Exhibit B has a dot for each slam, at its force and its quality" {
  story = each(main_stories)
  (tab, rows) = (story.open(), story.rows())
  expect tab.texts(story.part(".dot")) == rows.map(row => "{row.number}")
  var marks = List<(Spot, F64)>()
  for row in rows {
    dot = story.part(".dot.by-{row.player.name}[data-tip='{slam_tip(row)}']")
    x = 60.0 + 1.4 * F64(row.force)
    pin = ".pin[data-tile='{row.number}']"

    // A forced play may be on any of the shelf's three rows.
    heights: List<F64> = match row.quality {
      some(points) => [378.0 - 3.0 * F64(points)]
      none => [424.0, 456.0, 488.0]
    }

    place = tab.attribute(dot, "transform")
    if row.number is 15 | 18 {
      // These two are moved aside, and a line joins each to a pin at its true place.
      expect measures(tab, story.part("{pin} circle"), "cx", x)
      expect measures(tab, story.part("{pin} circle"), "cy", heights[0])
      thread = numbers_in(tab, story.part("{pin} path"), "d")
      expect Spot(thread[0], thread[1]).minus(Spot(x, heights[0])).length() < 0.1
      expect thread[2..] == numbers_in(tab, dot, "transform")
      marks.push((Spot(x, heights[0]), 4.0))
    } else {
      expect heights.any(y => place == "translate({x.to_fixed(1)} {y.to_fixed(1)})")
    }

    middle = numbers_in(tab, dot, "transform")
    marks.push((Spot(middle[0], middle[1]), 16.0))
  }

  // No dot or pin covers another.
  for i, (one, radius) in marks {
    expect marks[..i].all(other => other.0.minus(one).length() >= radius + other.1)
  }

  // The axes have the same scales as the dots, and the key has the same colors.
  for (selector, label) in [
    ("[y='384']", "0"), ("[y='84']", "100"), ("[x='60']", "0"), ("[x='620']", "400"),
  ] {
    expect tab.texts(story.part(".exhibit-b text{selector}")) == [label]
  }

  for (player, _) in story.blame {
    expect tab.texts(story.part(".exhibit-b .by-{player.name}:not(.dot, .pin)")) == [player.label]
  }
}

test "a forced play goes down a row on the shelf if another is in its place" {
  // Tile 5 was forced too, and only 3 newtons harder.
  dot = css(".dot.by-ramon[data-tip='{tied("Tile 9, Ramón’s 3‑2: 265 newtons, no choice")}']")
  expect first_story.open().attribute(dot, "transform") == "translate(431.0 456.0)"
}

test "on a phone, the numbers in Exhibit B's dots are in 10-pixel type, and fit their dots" {
  story = first_story
  tab = story.open()
  tab.resize(390, 800)
  expect tab.count(story.part(".dot > [r='16'] + [font-size='21']")) == 25

  // This gridline is 560 long. It has no height for the sign's tilt to add to its width.
  scale = tab.bounding_box(story.part(".exhibit-b [d='M60 378 H620']")).width / 560.0
  expect 21.0 * scale >= 10.0
  expect tab.bounding_boxes(story.part(".dot text")).all(number => number.width < 28.0 * scale)
}

test "each of Exhibit B's four crowded dots gives its own figures when it's pointed at" {
  set_time_limit(120s)
  story = first_story
  tab = story.open()
  scroll_to_section(tab, ".exhibit-b", 0.0)
  for number in [3, 7, 15, 18] {
    tab.hover(story.part(":nth-child({number} of .dot)"))
    wait(500ms)
    expect tab.texts(role(:tooltip)).map(tip => tied(tip)) == [slam_tip(story.rows()[number - 1])]

    // An open tooltip lies over the dots below its own.
    tab.press("escape")
  }
}
