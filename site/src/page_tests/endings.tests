// Checks that each story is told as spilled, saved or cured from one end to the other.
import test_tabs { css }
import ../testing/answers { both, retrials, story_of, total }
import ../testing/helpers { scroll_to_section, tied }

with test_tabs

test "a story's replay, signs, verdict and square agree on how it ends" {
  set_time_limit(120s)
  story = each(retrials)
  (tab, rows) = (story.open(), story.rows())
  (farthest, _) = story.blame[0]
  stance = if story == story_of(:back, 4) { "The lean" } else { "The seesaw" }
  exhibits = "The rings / {stance} / Is louder better? / Who moved it?"
  loudest = if farthest == :ramon { "Caught" } else { "Cleared" }
  (headings, square) = match story.fate {
    :spilled => (
      "¡Ay! / ¡El café! / {exhibits} / The last tile / It was {farthest.label} / {loudest} / At large",
      "Spilled",
    )
    :saved => (
      "¡Uf! / ¡Se salvó! / {exhibits} / The closest call / No harm done / No case / At large",
      "Saved",
    )
    :cured =>
      ("¡Wepa! / ¡Salud! / Is louder better? / It was the table / Cleared / Guilty", "Cured")
  }

  expect tab.texts(story.part(":is(h2, .verdict h3)")).join(" / ") == "The table / {headings}"
  expect tab.texts(css("[aria-current=true] .ending")) == [square]
  expect tab.count(story.part(".dot")) == rows.size
  if story.fate != :cured {
    share = story.fares()[0].both()
    expect tab.has_text(story.part(".sentence"), "{farthest.label} moved the cup")
    expect tab.has_text(story.part(".sentence"), tied(" {share} of its {both(total(rows))}"))
  }

  scroll_to_section(tab, "#retrial .verdict", 0.0)
  expect [".stain", ".rosette", ".party-hat"].map(prop => tab.count(story.part(prop)) == 1)
    == [story.fate == :spilled, story.fate == :saved, story.fate == :cured]
}

test "a saved story that leans has its own words, and none about rocking" {
  story = story_of(:back, 4)
  tab = story.open()
  expect tab.texts(story.part(".notice .words")) == [
    "With 4 mm of napkin under its back leg, the table doesn’t wobble, but leans toward its front leg. Same deal, same slams.",
    "After 21 hops and 6.6 cm, the cup stops 30.5 cm from the edge. “I can breathe again,” says Ramón. “The patient will live,” says Yesenia.",
    "“Cold, but all there,” says Doña Tata. “Who’ll share it?” “After you, old friend,” says Don Fello. The table takes all the credit.",
    "The cup kept its own record. Each stroke is one hop, in the color of whoever slammed. None is longer than Ramón’s 6‑6, at 0.7 cm.",
    "The table stands firm on all four feet, but leans toward its front leg, so the cup rattles downhill. The table calls this good posture.",
  ]
  expect tab.texts(story.part(".ruling > *")) == [
    "The verdict",
    "No harm done",
    "Ramón moved the cup farthest, 3.8 cm (1.5 in) of its 6.6 cm (2.6 in), or 58%, and owes nobody a pot.",
    "No case The coffee is still on the table, and all four are still friends.",
    "At large On four equal legs, the cup wouldn’t have moved at all. The table declined to comment.",
  ]
  for words in ["seesaw", "rocks", "¡Ay!"] {
    expect tab.has_text(css("#original"), words) and not tab.has_text(css("#retrial"), words)
  }
}

test "a cured story celebrates, convicts the table, and has no rings or percentages" {
  set_time_limit(120s)
  story = story_of(:front, 4)
  tab = story.open()
  expect tab.texts(story.part(".notice .words")) == [
    "With 4 mm of napkin under its front leg, the table doesn’t wobble at all, and hardly knows itself. Same deal, same slams.",
    "25 tiles, and the cup never moved. “Made to measure!” says Don Fello. “A full recovery,” says Yesenia. “Thank you, neighbor.”",
    "“Full marks, mi amor,” Doña Tata tells you. “Pull up a chair,” says Ramón. “The coffee’s on me!” The table sulks in a party hat.",
  ]
  expect tab.texts(story.part(".ruling > *")) == [
    "The verdict",
    "It was the table",
    "On four equal legs, the same 25 slams moved the cup 0.0 cm. It was the short leg all along.",
    "Cleared Doña Tata, Ramón, Yesenia and Don Fello may all slam as hard as they please.",
    "Guilty The table is sentenced to wear the napkin for life. It plans to appeal.",
  ]

  scroll_to_section(tab, "#retrial .verdict", 0.0)
  for words in ["%", "¡Ay!", "seesaw", "rocks", "hops", "takes a bow"] {
    expect tab.has_text(css("#original"), words) and not tab.has_text(css("#retrial"), words)
  }

  for part in [".ring", ".ring-chart", ".hinge", "[data-words$='%']", "[aria-label*='%']"] {
    expect tab.count(css("#original {part}")) > 0 and tab.count(story.part(part)) == 0
  }
}
