// Reads back every mark on the signs and the saucer, and the whole notebook, in all five stories.
import test_tabs
import ./answers { cm, stories, total }
import ./helpers { measures }

with test_tabs

test "Exhibit C lays each player's own hops end to end" {
  story = stories[each(0..5)]
  (tab, rows) = (story.open(), story.rows())
  rides = story.blame.map(((player, _)) => (player, rows.filter(row => row.player == player)))
  expect tab.name_of(story.part(".exhibit-c .chart > svg"))
    == rides.map(((player, own)) => "{player.label} {cm(total(own))}").join(", ")
  expect tab.attribute(story.part(".whole [data-words]"), "data-words") == cm(total(rows))
  expect tab.count(story.part(".fare > rect")) == rows.size

  scale = 360.0 / F64(total(rides[0].1))
  for place, (player, own) in rides {
    fare = ".fare.by-{player.name}"
    expect tab.attribute(story.part(fare), "transform") == "translate(100 {46 + 94 * place})"
    expect tab.texts(story.part("{fare} text")) == [player.label]
    expect tab.attribute(story.part("{fare} [data-words]"), "data-words") == cm(total(own))
    for i, row in own {
      tip = "Tile {row.number}, the {row.tile}: {cm(row.length)}"
      block = story.part("{fare} [data-tip='{tip}']")
      expect measures(tab, block, "x", F64(total(own[..i])) * scale)
      expect measures(tab, block, "width", F64(row.length) * scale)
    }
  }
}

test "the saucer is divided by its own story's blame" {
  story = stories[each(0..5)]
  tab = story.open()
  saucer = ".verdict svg[role=img]"
  expect tab.name_of(story.part(saucer))
    == story.blame.map(((player, percent)) => "{player.label} {percent}%").join(", ")
  expect tab.attribute(story.part("{saucer} > [data-words]"), "data-words")
    == cm(total(story.rows()))

  var filled = 0
  for (player, percent) in story.blame {
    slice = ".slice.by-{player.name}"
    expect tab.attribute(story.part("{slice} > circle"), "stroke-dasharray") == "{percent} 100"
    expect tab.attribute(story.part("{slice} > circle"), "stroke-dashoffset") == "{-filled}"
    expect tab.attribute(story.part("{slice} [data-words]"), "data-words") == "{percent}%"
    filled += percent
  }

  expect filled == 100 and tab.count(story.part(".slice")) == 4
}

test "the notebook has its own story's slams, as far as the spill" {
  story = stories[each(0..5)]
  tab = story.open()
  tab.press_in(story.part(".ledger summary"), "enter")
  expect tab.texts(story.part(".ledger thead tr"))
    == ["No. Player Tile Force (N) Quality (points) Hop (mm)"]
  expect tab.texts(story.part(".ledger tbody tr")) == story.rows().map(row => {
    quality = row.quality.map(points => " {points}") else ""
    "{row.number} {row.player.label} {row.tile} {row.force}{quality} {row.length}"
  })
}
