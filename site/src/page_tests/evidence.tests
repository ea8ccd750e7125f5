import test_tabs { css, open_tab }
import ../testing/helpers { measures, tied }

with test_tabs

test "the four distances are drawn to scale, and add up to the journey" {
  tab = open_tab("/")
  for (name, fare) in [
    ("tata", "12.8 cm"), ("ramon", "4.6 cm"), ("yesenia", "31.5 cm"), ("fello", "28.8 cm"),
  ] {
    expect tab.attribute(css(".fare.by-{name} .centimeters [data-words]"), "data-words")
      == tied(fare)
  }

  expect tab.attribute(css(".whole .centimeters [data-words]"), "data-words") == tied("77.7 cm")

  // Yesenia's last hop is 63 of her 315 mm, so it's the last fifth of a bar 360 long.
  block = css(tied(`.fare.by-yesenia [data-tip^="Tile 24,"]`))
  expect measures(tab, block, "x", 288.0) and measures(tab, block, "width", 72.0)
  expect tab.has_text(
    css(".exhibit-c"),
    tied("Yesenia carried it farthest, 2.7 cm more than Don Fello. Ramón gave"),
  )
}

test "the verdict names Yesenia, clears Ramón, and fills the saucer" {
  tab = open_tab("/")
  expect tab.texts(css(".verdict :is(h2, h3)")) == ["It was Yesenia", "Cleared", "At large"]
  expect tab.has_text(
    css(".verdict"),
    tied("Yesenia moved the cup 31.5 cm (12.4 in) of its 77.7 cm (30.6 in)"),
  )
  expect tab.has_text(css(".verdict"), tied("Ramón, the loudest. But those slams land just 1.4 cm"))
  for (name, start, percent) in [
    ("yesenia", 0, 41), ("fello", 41, 37), ("tata", 78, 16), ("ramon", 94, 6),
  ] {
    slice = ".slice.by-{name}"
    expect tab.attribute(css("{slice} > circle"), "stroke-dasharray") == "{percent} 100"
    expect tab.attribute(css("{slice} > circle"), "stroke-dashoffset") == "{-start}"
    expect tab.attribute(css("{slice} [data-words]"), "data-words") == "{percent}%"
  }
}

test "the notebook lists every slam, and its hops add up to the journey" {
  tab = open_tab("/")
  tab.click("Check the shopkeeper’s notebook")
  rows = tab.texts(css(".ledger tbody tr"))
  expect rows.size == 25 and rows[1] == "2 Yesenia 6‑5 143 36 48"
  expect tab.texts(css(".ledger tbody td:last-child")).filter_map(cell => cell.to_int()).sum()
    == 777
}
