// Exhibit D's columns, and what it says of the last tile or the closest call.
import test_tabs
import ../testing/answers { cm, first_story, journeys, main_stories, slam_tip, story_of }
import ../testing/helpers { drawn_tile, measures, tied }

with test_tabs

test "Exhibit D has a column for each slam's force, and for the room that it left the cup" {
  story = each(journeys)
  (tab, rows) = (story.open(), story.rows())
  expect tab.count(story.part(".tile-columns")) == rows.size
  expect tab.count(story.part(".force")) == rows.size
  expect tab.count(story.part(".margin")) == rows.size - Int(story.fate == :spilled)
  for row in rows {
    pair = ".by-{row.player.name}:nth-child({row.number} of .tile-columns)"
    force = story.part("{pair} .force")
    expect tab.attribute(force, "data-tip") == slam_tip(row)
    expect measures(tab, force, "height", 0.35 * F64(row.force))
    expect measures(tab, force, "y", 210.0 - 0.35 * F64(row.force))
    if row.margin < 0 { break }

    margin = story.part("{pair} .margin")
    expect tab.attribute(margin, "data-tip") == tied("After tile {row.number}: {cm(row.margin)}")
    expect measures(tab, margin, "height", 0.35 * F64(row.margin))
    expect measures(tab, margin, "y", 420.0 - 0.35 * F64(row.margin))
  }

  columns = tab.bounding_boxes(story.part(".force"))
  for i in 1..columns.size {
    expect columns[i].x + columns[i].width > columns[i - 1].x + columns[i - 1].width
  }

  closest = rows.sorted_by(row => (row.margin, row.number))[0]
  axes = "0, 0, 100, 10, 200, 20, 300, 30, Tile 1, Tile {rows.size}"
  labels = if story.fate == :spilled {
    "{axes}, too far"
  } else {
    "Tile {closest.number}, to spare, {axes}"
  }

  expect tab.texts(story.part(".exhibit-d text")).join(", ") == labels
  expect tab.texts(story.part(".exhibit-d text:is([y='111'], [y='321'])")) == ["300", "30"]
}

test "Exhibit D's finding counts the slams that were harder than the last" {
  (story, comparison) = each(
    (first_story, "It was the gentlest tile of the game, and it was enough."),
    (story_of(:front, 12), "The cup had lived through 1 harder slam, but not this one."),
    (story_of(:right, 12), "The cup had lived through 6 harder slams, but not this one."),
    (story_of(:back, 12), "The cup had lived through 3 harder slams, but not this one."),
    (story_of(:left, 12), "The cup had lived through 10 harder slams, but not this one."),
  )
  rows = story.rows()
  (before, last) = (rows[rows.size - 2], rows[rows.size - 1])
  expect story.open().texts(story.part(".exhibit-d .finding")) == [
    "The cup stood {before.margin} mm from falling when {last.player.label} laid the {last.tile} "
      + "with {last.force} newtons. {comparison}",
  ]
}

// Both are 1 mm with no napkin, so it's the other stories that can tell them apart.
test "Exhibit D says how near the edge the cup stood, and paints how far past it the cup went" {
  (story, stood, overshot) = each(
    (first_story, 1, 1),
    (story_of(:front, 12), 58, 27),
    (story_of(:right, 12), 23, 46),
    (story_of(:back, 12), 76, 15),
    (story_of(:left, 12), 6, 8),
    (story_of(:right, 6), 35, 2),
  )
  (tab, last) = (story.open(), story.rows()[story.landings.size - 1])
  expect tab.has_text(
    story.part(".exhibit-d .finding"),
    tied("The cup stood {stood} mm from falling"),
  )

  callout = ".callout.by-{last.player.name}"
  painted = [1, 2].map(
    n => tab.attribute(story.part("{callout} > :nth-child({n} of [data-words])"), "data-words")
  )
  expect painted == ["{last.force} N", tied("{overshot} mm")]
  expect drawn_tile(tab, "#{story.id()} {callout}") == last.tile
}

test "Exhibit D's line runs from the last bar to its label, and the tile leaves the bar room" {
  set_time_limit(120s)
  story = each(main_stories)
  tab = story.open()
  [chart, bar, leader, label, tile] = [
    ".chart > svg",
    ":nth-last-child(1 of .tile-columns) .force",
    ".leader",
    "[data-words$=' N']",
    ".callout rect",
  ].map(part => tab.bounding_box(story.part(".exhibit-d {part}"))) else panic("there are five")
  expect bar.x + bar.width < leader.x and leader.x + leader.width < label.x
  level = leader.y + leader.height / 2.0
  expect label.y < level < label.y + label.height and (level - bar.y).abs() < 2.0
  expect tile.x > bar.x + bar.width + 25.0 and chart.y < tile.y < label.y - tile.height
}

test "a saved story's Exhibit D picks out the closest call, which needn't be the last tile" {
  set_time_limit(120s)
  (story, number, afterward) = each(
    (story_of(:back, 2), 25, "Then the game ran out before the table did."),
    (story_of(:back, 4), 24, "It came no closer, and was still there when the game ended."),
    (story_of(:right, 4), 24, "It thought better of it, and ended the game 1.6 cm away."),
    (story_of(:front, 6), 22, "It thought better of it, and ended the game 25.5 cm away."),
  )
  (tab, row) = (story.open(), story.rows()[number - 1])
  expect tab.texts(story.part(".exhibit-d :is(h2, .finding)")) == [
    "The closest call",
    "Tile {number}, {row.player.label}’s {row.tile}, left the cup {cm(row.margin)} from the edge. {afterward}",
  ]
  expect drawn_tile(tab, "#retrial .callout.by-{row.player.name}") == row.tile

  [chart, bar, band, force, margin] = [
    ".chart > svg",
    ":nth-child({number} of .tile-columns) .margin",
    ".band",
    "[data-words='{row.force} N']",
    "[data-words='{tied(cm(row.margin))}']",
  ].map(part => tab.bounding_box(story.part(".exhibit-d {part}"))) else panic("there are five")
  expect (bar.x + bar.width / 2.0 - band.x - band.width / 2.0).abs() < 4.0
  expect [force, margin].all(label => label.x + label.width < chart.x + chart.width)
}
