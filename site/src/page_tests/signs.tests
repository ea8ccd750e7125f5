// Reads back every mark on the signs and the saucer, and the whole notebook.
import test_tabs { role, wait }
import ../dominoes/players { Player }
import ../paint/spot { Spot }
import ../testing/answers {
  Row, both, cm, first_story, hops, journeys, main_stories, stories, story_of, total,
}
import ../testing/helpers { drawn_tile, measures, numbers_in, scroll_to_section, tied }

with test_tabs

fn slam_tip(row: Row) -> Text {
  worth = match row.quality {
    none => "no choice"
    some(1) => "worth 1 point"
    some(points) => "worth {points} points"
  }

  tied("Tile {row.number}, {row.player.label}’s {row.tile}: {row.force} newtons, {worth}")
}

test "Exhibit B has a dot for each slam, at its force and its quality" {
  story = each(main_stories)
  (tab, rows) = (story.open(), story.rows())
  expect tab.texts(story.part(".dot")) == rows.map(row => "{row.number}")
  var marks = List<(Spot, F64)>()
  for row in rows {
    dot = story.part(".dot.by-{row.player.name}[data-tip='{slam_tip(row)}']")
    x = 60.0 + 1.4 * F64(row.force)
    pin = ".pin[data-tile='{row.number}']"

    // A forced play may be on any of the shelf's three rows.
    heights: List<F64> = match row.quality {
      some(points) => [378.0 - 3.0 * F64(points)]
      none => [424.0, 456.0, 488.0]
    }

    place = tab.attribute(dot, "transform")
    if row.number is 15 | 18 {
      // These two are moved aside, and a line joins each to a pin at its true place.
      expect measures(tab, story.part("{pin} circle"), "cx", x)
      expect measures(tab, story.part("{pin} circle"), "cy", heights[0])
      thread = numbers_in(tab, story.part("{pin} path"), "d")
      expect Spot(thread[0], thread[1]).minus(Spot(x, heights[0])).length() < 0.1
      expect thread[2..] == numbers_in(tab, dot, "transform")
      marks.push((Spot(x, heights[0]), 4.0))
    } else {
      expect heights.any(y => place == "translate({x.to_fixed(1)} {y.to_fixed(1)})")
    }

    middle = numbers_in(tab, dot, "transform")
    marks.push((Spot(middle[0], middle[1]), 16.0))
  }

  // No dot or pin covers another.
  for i, (one, radius) in marks {
    expect marks[..i].all(other => other.0.minus(one).length() >= radius + other.1)
  }

  // The axes have the same scales as the dots, and the key has the same colors.
  for (selector, label) in [
    ("[y='384']", "0"), ("[y='84']", "100"), ("[x='60']", "0"), ("[x='620']", "400"),
  ] {
    expect tab.texts(story.part(".exhibit-b text{selector}")) == [label]
  }

  for (player, _) in story.blame {
    expect tab.texts(story.part(".exhibit-b .by-{player.name}:not(.dot, .pin)")) == [player.label]
  }
}

test "on a phone, the numbers in Exhibit B's dots are in 10-pixel type, and fit their dots" {
  story = first_story
  tab = story.open()
  tab.resize(390, 800)
  expect tab.count(story.part(".dot > [r='16'] + [font-size='21']")) == 25

  // This gridline is 560 long. It has no height for the sign's tilt to add to its width.
  scale = tab.bounding_box(story.part(".exhibit-b [d='M60 378 H620']")).width / 560.0
  expect 21.0 * scale >= 10.0
  expect tab.bounding_boxes(story.part(".dot text")).all(number => number.width < 28.0 * scale)
}

test "each of Exhibit B's four crowded dots gives its own figures when it's pointed at" {
  set_time_limit(120s)
  story = first_story
  tab = story.open()
  scroll_to_section(tab, ".exhibit-b", 0.0)
  for number in [3, 7, 15, 18] {
    tab.hover(story.part(":nth-child({number} of .dot)"))
    wait(500ms)
    expect tab.texts(role(:tooltip)).map(tip => tied(tip)) == [slam_tip(story.rows()[number - 1])]

    // An open tooltip lies over the dots below its own.
    tab.press("escape")
  }
}

test "Exhibit C lays each player's own hops end to end" {
  story = each(journeys)
  (tab, rows) = (story.open(), hops(story.rows()))
  rides = story.blame.map(((player, _)) => (player, rows.filter(row => row.player == player)))
  fares = story.fares().map(fare => "{fare.player.label} {fare.both()}")
  expect tab.name_of(story.part(".exhibit-c .chart > svg"))
    == tied("{fares.join(", ")}, whole journey {both(total(rows))}")
  expect tab.attribute(story.part(".whole .centimeters [data-words]"), "data-words")
    == tied(cm(total(rows)))
  expect tab.count(story.part(".fare > rect")) == rows.size

  scale = 360.0 / F64(total(rides[0].1))
  for place, (player, own) in rides {
    fare = ".fare.by-{player.name}"
    expect tab.attribute(story.part(fare), "transform") == "translate(100 {46 + 94 * place})"
    expect tab.texts(story.part("{fare} text")) == [player.label]
    expect tab.attribute(story.part("{fare} .centimeters [data-words]"), "data-words")
      == tied(cm(total(own)))
    for i, row in own {
      tip = tied("Tile {row.number}, the {row.tile}: {cm(row.length)}")
      block = story.part("{fare} [data-tip='{tip}']")
      expect measures(tab, block, "x", F64(total(own[..i])) * scale)
      expect measures(tab, block, "width", F64(row.length) * scale)
    }
  }
}

test "Exhibit D has a column for each slam's force, and for the room that it left the cup" {
  story = each(journeys)
  (tab, rows) = (story.open(), story.rows())
  expect tab.count(story.part(".force")) == rows.size
  expect tab.count(story.part(".margin")) == rows.size - Int(story.fate == :spilled)
  for row in rows {
    pair = ".by-{row.player.name}:nth-child({row.number} of .tile-columns)"
    force = story.part("{pair} .force")
    expect tab.attribute(force, "data-tip") == slam_tip(row)
    expect measures(tab, force, "height", 0.35 * F64(row.force))
    expect measures(tab, force, "y", 210.0 - 0.35 * F64(row.force))
    if row.margin < 0 { break }

    margin = story.part("{pair} .margin")
    expect tab.attribute(margin, "data-tip") == tied("After tile {row.number}: {cm(row.margin)}")
    expect measures(tab, margin, "height", 0.35 * F64(row.margin))
    expect measures(tab, margin, "y", 420.0 - 0.35 * F64(row.margin))
  }

  columns = tab.bounding_boxes(story.part(".force"))
  for i in 1..columns.size {
    expect columns[i].x + columns[i].width > columns[i - 1].x + columns[i - 1].width
  }

  closest = rows.sorted_by(row => (row.margin, row.number))[0]
  axes = "0, 0, 100, 10, 200, 20, 300, 30, Tile 1, Tile {rows.size}"
  labels = if story.fate == :spilled {
    "{axes}, too far"
  } else {
    "Tile {closest.number}, to spare, {axes}"
  }

  expect tab.texts(story.part(".exhibit-d text")).join(", ") == labels
  expect tab.texts(story.part(".exhibit-d text:is([y='111'], [y='321'])")) == ["300", "30"]
}

// Both are 1 mm with no napkin, so it's the other stories that can tell them apart.
test "Exhibit D says how near the edge the cup stood, and paints how far past it the cup went" {
  (story, stood, overshot) = each(
    (first_story, 1, 1),
    (story_of(:front, 12), 58, 27),
    (story_of(:right, 12), 23, 46),
    (story_of(:back, 12), 76, 15),
    (story_of(:left, 12), 6, 8),
    (story_of(:right, 6), 35, 2),
  )
  (tab, last) = (story.open(), story.rows()[story.landings.size - 1])
  expect tab.has_text(
    story.part(".exhibit-d .finding"),
    tied("The cup stood {stood} mm from falling"),
  )

  callout = ".callout.by-{last.player.name}"
  painted = [1, 2].map(
    n => tab.attribute(story.part("{callout} > :nth-child({n} of [data-words])"), "data-words")
  )
  expect painted == ["{last.force} N", "{overshot} mm"]
  expect drawn_tile(tab, "#{story.id()} {callout}") == last.tile
}

test "Exhibit D's line runs from the last bar to its label, and the tile leaves the bar room" {
  set_time_limit(120s)
  story = each(main_stories)
  tab = story.open()
  [chart, bar, leader, label, tile] = [
    ".chart > svg",
    ":nth-last-child(1 of .tile-columns) .force",
    ".leader",
    "[data-words$=' N']",
    ".callout rect",
  ].map(part => tab.bounding_box(story.part(".exhibit-d {part}"))) else panic("there are five")
  expect bar.x + bar.width < leader.x and leader.x + leader.width < label.x
  level = leader.y + leader.height / 2.0
  expect label.y < level < label.y + label.height and (level - bar.y).abs() < 2.0
  expect tile.x > bar.x + bar.width + 25.0 and chart.y < tile.y < label.y - tile.height
}

test "a saved story's Exhibit D picks out the closest call, which needn't be the last tile" {
  set_time_limit(120s)
  (story, number, afterward) = each(
    (story_of(:back, 2), 25, "Then the game ran out before the table did."),
    (story_of(:back, 4), 24, "It came no closer, and was still there when the game ended."),
    (story_of(:right, 4), 24, "It thought better of it, and ended the game 1.6 cm away."),
    (story_of(:front, 6), 22, "It thought better of it, and ended the game 25.5 cm away."),
  )
  (tab, row) = (story.open(), story.rows()[number - 1])
  expect tab.texts(story.part(".exhibit-d :is(h2, .finding)")) == [
    "The closest call",
    "Tile {number}, {row.player.label}’s {row.tile}, left the cup {cm(row.margin)} from the edge. {afterward}",
  ]
  expect drawn_tile(tab, "#retrial .callout.by-{row.player.name}") == row.tile

  [chart, bar, band, force, margin] = [
    ".chart > svg",
    ":nth-child({number} of .tile-columns) .margin",
    ".band",
    "[data-words='{row.force} N']",
    "[data-words='{tied(cm(row.margin))}']",
  ].map(part => tab.bounding_box(story.part(".exhibit-d {part}"))) else panic("there are five")
  expect (bar.x + bar.width / 2.0 - band.x - band.width / 2.0).abs() < 4.0
  expect [force, margin].all(label => label.x + label.width < chart.x + chart.width)
}

test "the saucer is divided by its own story's blame" {
  set_time_limit(120s)
  story = each(journeys)
  tab = story.open()
  saucer = ".verdict svg[role=img]"
  expect tab.name_of(story.part(saucer))
    == story.blame.map(((player, percent)) => "{player.label} {percent}%").join(", ")
  expect tab.attribute(story.part("{saucer} > [data-words]"), "data-words")
    == tied(cm(total(story.rows())))

  var filled = 0
  for (player, percent) in story.blame {
    slice = ".slice.by-{player.name}"
    expect tab.attribute(story.part("{slice} > circle"), "stroke-dasharray") == "{percent} 100"
    expect tab.attribute(story.part("{slice} > circle"), "stroke-dashoffset") == "{-filled}"
    expect tab.attribute(story.part("{slice} [data-words]"), "data-words") == "{percent}%"
    filled += percent
  }

  expect filled == 100 and tab.count(story.part(".slice")) == 4

  // No medallion is cut off. A box leaves out the rim, which adds under 3 pixels.
  frame = tab.bounding_box(story.part(saucer))
  for medallion in tab.bounding_boxes(story.part(".slice > .inked > circle[r='82']")) {
    for offset in [medallion.x - frame.x, medallion.y - frame.y] {
      expect 3.0 <= offset <= frame.width - medallion.width - 3.0
    }
  }
}

test "the notebook has its own story's slams, as far as the spill" {
  story = each(stories)
  tab = story.open()
  tab.press_in(story.part(".ledger summary"), "enter")
  expect tab.texts(story.part(".ledger thead tr"))
    == ["No. Player Tile Force (N) Quality (points) Hop (mm)"]
  expect tab.texts(story.part(".ledger tbody tr")) == story.rows().map(row => {
    quality = row.quality.map(points => " {points}") else ""
    "{row.number} {row.player.label} {row.tile} {row.force}{quality} {row.length}"
  })
}
