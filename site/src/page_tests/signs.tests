// Reads back every mark on the signs and the saucer, and the whole notebook.
import test_tabs
import ../dominoes/players { Player }
import ../testing/answers { both, cm, hops, journeys, stories, total }
import ../testing/helpers { measures, tied }

with test_tabs

test "Exhibit C lays each player's own hops end to end" {
  story = each(journeys)
  (tab, rows) = (story.open(), hops(story.rows()))
  rides = story.blame.map(((player, _)) => (player, rows.filter(row => row.player == player)))
  fares = story.fares().map(fare => "{fare.player.label} {fare.both()}")
  expect tab.name_of(story.part(".exhibit-c .chart > svg"))
    == tied("{fares.join(", ")}, whole journey {both(total(rows))}")
  expect tab.attribute(story.part(".whole .centimeters [data-words]"), "data-words")
    == tied(cm(total(rows)))
  expect tab.count(story.part(".fare > rect")) == rows.size

  scale = 360.0 / F64(total(rides[0].1))
  for place, (player, own) in rides {
    fare = ".fare.by-{player.name}"
    expect tab.attribute(story.part(fare), "transform") == "translate(100 {46 + 94 * place})"
    expect tab.texts(story.part("{fare} text")) == [player.label]
    expect tab.attribute(story.part("{fare} .centimeters [data-words]"), "data-words")
      == tied(cm(total(own)))
    for i, row in own {
      tip = tied("Tile {row.number}, the {row.tile}: {cm(row.length)}")
      block = story.part("{fare} [data-tip='{tip}']")
      expect measures(tab, block, "x", F64(total(own[..i])) * scale)
      expect measures(tab, block, "width", F64(row.length) * scale)
    }
  }
}

test "the saucer is divided by its own story's blame" {
  set_time_limit(120s)
  story = each(journeys)
  tab = story.open()
  saucer = ".verdict svg[role=img]"
  expect tab.name_of(story.part(saucer))
    == story.blame.map(((player, percent)) => "{player.label} {percent}%").join(", ")
  expect tab.attribute(story.part("{saucer} > [data-words]"), "data-words")
    == tied(cm(total(story.rows())))

  var filled = 0
  for (player, percent) in story.blame {
    slice = ".slice.by-{player.name}"
    expect tab.attribute(story.part("{slice} > circle"), "stroke-dasharray") == "{percent} 100"
    expect tab.attribute(story.part("{slice} > circle"), "stroke-dashoffset") == "{-filled}"
    expect tab.attribute(story.part("{slice} [data-words]"), "data-words") == "{percent}%"
    filled += percent
  }

  expect filled == 100 and tab.count(story.part(".slice")) == 4

  // No medallion is cut off. A box leaves out the rim, which adds under 3 pixels.
  frame = tab.bounding_box(story.part(saucer))
  for medallion in tab.bounding_boxes(story.part(".slice > .inked > circle[r='82']")) {
    for offset in [medallion.x - frame.x, medallion.y - frame.y] {
      expect 3.0 <= offset <= frame.width - medallion.width - 3.0
    }
  }
}

test "the notebook has its own story's slams, as far as the spill" {
  story = each(stories)
  tab = story.open()
  tab.press_in(story.part(".ledger summary"), "enter")
  expect tab.texts(story.part(".ledger thead tr"))
    == ["No. Player Tile Force (N) Quality (points) Hop (mm)"]
  expect tab.texts(story.part(".ledger tbody tr")) == story.rows().map(row => {
    quality = row.quality.map(points => " {points}") else ""
    "{row.number} {row.player.label} {row.tile} {row.force}{quality} {row.length}"
  })
}
