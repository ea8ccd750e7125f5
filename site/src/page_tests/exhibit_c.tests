// Exhibit C's finding and its bars. inches.tests has the inches that are painted beside them.
import test_tabs
import ../testing/answers { both, cm, first_story, hops, journeys, story_of, total }
import ../testing/helpers { measures, tied }

with test_tabs

test "Exhibit C's finding has the whole journey, the leader's lead and who came last" {
  (story, whole, lead) = each(
    (first_story, "77.7", "2.7"),
    (story_of(:front, 12), "105.0", "47.2"),
    (story_of(:right, 12), "83.5", "4.4"),
    (story_of(:back, 12), "85.4", "36.7"),
    (story_of(:left, 12), "58.3", "5.9"),
  )
  names = story.blame.map(((player, _)) => player.label)
  expect story.open().texts(story.part(".exhibit-c .finding")) == [
    "The cup traveled {whole} cm and never paid a fare. "
      + "{names[0]} carried it farthest, {lead} cm more than {names[1]}. "
      + "{names[3]} gave it the shortest ride.",
  ]
}

test "Exhibit C lays each player's own hops end to end" {
  story = each(journeys)
  (tab, rows) = (story.open(), hops(story.rows()))
  rides = story.blame.map(((player, _)) => (player, rows.filter(row => row.player == player)))
  fares = story.fares().map(fare => "{fare.player.label} {fare.both()}")
  expect tab.name_of(story.part(".exhibit-c .chart > svg"))
    == tied("{fares.join(", ")}, whole journey {both(total(rows))}")
  expect tab.attribute(story.part(".whole .centimeters [data-words]"), "data-words")
    == tied(cm(total(rows)))
  expect tab.count(story.part(".fare > rect")) == rows.size

  scale = 360.0 / F64(total(rides[0].1))
  for place, (player, own) in rides {
    fare = ".fare.by-{player.name}"
    expect tab.attribute(story.part(fare), "transform") == "translate(100 {46 + 94 * place})"
    expect tab.texts(story.part("{fare} text")) == [player.label]
    expect tab.attribute(story.part("{fare} .centimeters [data-words]"), "data-words")
      == tied(cm(total(own)))
    for i, row in own {
      tip = tied("Tile {row.number}, the {row.tile}: {cm(row.length)}")
      block = story.part("{fare} [data-tip='{tip}']")
      expect measures(tab, block, "x", F64(total(own[..i])) * scale)
      expect measures(tab, block, "width", F64(row.length) * scale)
    }
  }
}
