// The first screen, and the neighbors' introductions.
import test_tabs { css, open_tab, wait }
import ../testing/helpers { tied }

with test_tabs

test "the story opens on a cup in midair, which scrolling winds back and forth" {
  tab = open_tab("/")
  expect tab.name_of(css("h1")) == "Who spilled the coffee?"
  midair = tab.attribute(css(".flying-cup"), "transform")
  tab.scroll_by(css("html"), 0.0, 700.0)
  wait(100ms)
  expect tab.attribute(css(".flying-cup"), "transform") == "translate(250 520) rotate(0) scale(2)"
  tab.scroll_by(css("html"), 0.0, -700.0)
  wait(100ms)
  expect tab.attribute(css(".flying-cup"), "transform") == midair
}

test "each neighbor is shown with their partner and their deal" {
  tab = open_tab("/")
  expect tab.texts(css(".cast h3")) == ["Doña Tata", "Ramón", "Yesenia", "Don Fello"]
  expect tab.texts(css(".cast li.by-ramon .kicker")) == ["With Don Fello"]
  expect tab.name_of(css(".cast .by-ramon .hand")) == "4‑0, 5‑0, 6‑0, 3‑1, 3‑2, 5‑5, 6‑6"
}

test "the opening and the napkin's invitation have the first story's figures" {
  tab = open_tab("/")
  expect tab.texts(css(".lede")) == [
    "Four neighbors. 25 dominoes. One short leg. "
      + "Nobody touched the cup, and yet here it is, on its way to Don Fello’s Sunday hat.",
  ]
  expect tab.is_visible(
    tied("The leg is 4 mm short. The napkin came folded, with great confidence, to 12 mm.")
  )
}
