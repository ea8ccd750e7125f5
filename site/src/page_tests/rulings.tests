// Reads back the words beside the signs, the verdict and the scoreboard, in the main
// stories. endings.tests has the others.
import test_tabs { css, open_tab, wait }
import ../physics/wobble { Leg }
import ../testing/answers { cm, first_story, story_of, total }
import ../testing/helpers { tied }

with test_tabs

test "Exhibit C's finding has the whole journey, the leader's lead and who came last" {
  (story, whole, lead) = each(
    (first_story, "77.7", "2.7"),
    (story_of(:front, 12), "105.0", "47.2"),
    (story_of(:right, 12), "83.5", "4.4"),
    (story_of(:back, 12), "85.4", "36.7"),
    (story_of(:left, 12), "58.3", "5.9"),
  )
  names = story.blame.map(((player, _)) => player.label)
  expect story.open().texts(story.part(".exhibit-c .finding")) == [
    "The cup traveled {whole} cm and never paid a fare. "
      + "{names[0]} carried it farthest, {lead} cm more than {names[1]}. "
      + "{names[3]} gave it the shortest ride.",
  ]
}

fn cleared(percent: Int) -> Text {
  "Cleared Everyone looked at Ramón, the loudest. But those slams land just 1.4 cm from the line "
    + "that the table rocks on, and account for {percent}%."
}

test "each verdict names its own culprit, and clears or catches the loudest" {
  caught = "Caught This time it really was the loudest. The table now rocks on a line 25.4 cm from "
    + "where Ramón slams, which is the napkin’s doing, and so a little bit yours."
  (story, culprit, moved, loudest) = each(
    (first_story, "Yesenia", "31.5 cm (12.4 in) of its 77.7 cm (30.6 in)", cleared(6)),
    (story_of(:front, 12), "Ramón", "65.2 cm (25.7 in) of its 105.0 cm (41.3 in)", caught),
    (story_of(:right, 12), "Yesenia", "33.3 cm (13.1 in) of its 83.5 cm (32.9 in)", cleared(12)),
    (story_of(:back, 12), "Ramón", "51.3 cm (20.2 in) of its 85.4 cm (33.6 in)", caught),
    (story_of(:left, 12), "Don Fello", "25.6 cm (10.1 in) of its 58.3 cm (23.0 in)", cleared(3)),
  )
  expect story.open().texts(story.part(".ruling > *")) == [
    "The verdict",
    "It was {culprit}",
    "{culprit} moved the cup {moved}, and accepts with good grace the duty of buying the next pot.",
    loudest,
    "At large On four equal legs, the cup wouldn’t have moved at all. The table declined to comment.",
  ]
}

test "moving the napkin leaves nothing of the last accident, and lists every one that was tried" {
  set_time_limit(120s)
  tab = open_tab("/")
  for i, leg in Leg.all {
    story = story_of(leg, 12)
    tab.press_in(css("#original + .repair .at-{leg.name}"), "enter")
    wait(100ms)
    expect tab.count(css(".at-{leg.name}[aria-pressed=true]")) == 2
    expect tab.count(css(".repair [aria-pressed=true]")) == 2
    expect tab.attribute(css("#retrial + .repair .wedged"), "data-leg") == leg.name
    expect tab.has_text(css("#retrial + .repair"), "have {15 - i} squares left")

    fresh = story.open()
    for reader in [tab, fresh] { reader.press_in(story.part(".ledger summary"), "enter") }
    expect tab.texts(css("#retrial")) == fresh.texts(css("#retrial"))
    expect tab.attribute(story.part(".whole .centimeters [data-words]"), "data-words")
      == tied(cm(total(story.rows())))
    fresh.close()
  }

  expect tab.texts(css(".square:has(.ending)")) == [
    "No napkin Spilled Tile 25, onto Don Fello’s Sunday hat. Yesenia, 41%.",
    "12 mm, front leg Spilled Tile 17, onto the bachata speaker. Ramón, 62%.",
    "12 mm, right leg Spilled Tile 24, onto the dog’s water dish. Yesenia, 40%.",
    "12 mm, back leg Spilled Tile 13, onto Yesenia’s white sneakers. Ramón, 60%.",
    "12 mm, left leg Spilled Tile 19, onto Don Fello’s two-tone shoes. Don Fello, 44%.",
  ]
}
