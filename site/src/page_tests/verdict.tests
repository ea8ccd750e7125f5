// A spill's verdict, and the saucer. endings.tests has the saved and the cured verdicts.
import test_tabs
import ../testing/answers { cm, first_story, journeys, story_of, total }
import ../testing/helpers { tied }

with test_tabs

fn cleared(percent: Int) -> Text {
  "Cleared Everyone looked at Ramón, the loudest. But those slams land just 1.4 cm from the line "
    + "that the table rocks on, and account for {percent}%."
}

test "each verdict names its own culprit, and clears or catches the loudest" {
  caught = "Caught This time it really was the loudest. The table now rocks on a line 25.4 cm from "
    + "where Ramón slams, which is the napkin’s doing, and so a little bit yours."
  (story, culprit, moved, loudest) = each(
    (first_story, "Yesenia", "31.5 cm (12.4 in) of its 77.7 cm (30.6 in)", cleared(6)),
    (story_of(:front, 12), "Ramón", "65.2 cm (25.7 in) of its 105.0 cm (41.3 in)", caught),
    (story_of(:right, 12), "Yesenia", "33.3 cm (13.1 in) of its 83.5 cm (32.9 in)", cleared(12)),
    (story_of(:back, 12), "Ramón", "51.3 cm (20.2 in) of its 85.4 cm (33.6 in)", caught),
    (story_of(:left, 12), "Don Fello", "25.6 cm (10.1 in) of its 58.3 cm (23.0 in)", cleared(3)),
  )
  expect story.open().texts(story.part(".ruling > *")) == [
    "The verdict",
    "It was {culprit}",
    "{culprit} moved the cup {moved}, and accepts with good grace the duty of buying the next pot.",
    loudest,
    "At large On four equal legs, the cup wouldn’t have moved at all. The table declined to comment.",
  ]
}

test "the saucer is divided by its own story's blame" {
  set_time_limit(120s)
  story = each(journeys)
  tab = story.open()
  saucer = ".verdict svg[role=img]"
  expect tab.name_of(story.part(saucer))
    == story.blame.map(((player, percent)) => "{player.label} {percent}%").join(", ")
  expect tab.attribute(story.part("{saucer} > [data-words]"), "data-words")
    == tied(cm(total(story.rows())))

  var filled = 0
  for (player, percent) in story.blame {
    slice = ".slice.by-{player.name}"
    expect tab.attribute(story.part("{slice} > circle"), "stroke-dasharray") == "{percent} 100"
    expect tab.attribute(story.part("{slice} > circle"), "stroke-dashoffset") == "{-filled}"
    expect tab.attribute(story.part("{slice} [data-words]"), "data-words") == "{percent}%"
    filled += percent
  }

  expect filled == 100 and tab.count(story.part(".slice")) == 4

  // No medallion is cut off. A box leaves out the rim, which adds under 3 pixels.
  frame = tab.bounding_box(story.part(saucer))
  for medallion in tab.bounding_boxes(story.part(".slice > .inked > circle[r='82']")) {
    for offset in [medallion.x - frame.x, medallion.y - frame.y] {
      expect 3.0 <= offset <= frame.width - medallion.width - 3.0
    }
  }
}
