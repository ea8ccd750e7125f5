import test_tabs { BoundingBox, BrowserTab, css, open_blank_tab, open_tab, wait }
import ./helpers { scroll_to_step }

with test_tabs

// Where every shape on the stage is, and what the tally and the current card say.
fn snapshot(tab: BrowserTab, id: Str) -> (List<BoundingBox>, List<Text>) {
  (tab.bounding_boxes(css("#{id} .stage *")), tab.texts(css("#{id} :is(.tally, .current)")))
}

test "scrolling backward puts every shape back exactly where it was" {
  set_time_limit(120s)
  id = each("original", "retrial")
  tab = open_tab("/")
  tab.click(css(".at-right"))
  stops = [0.5, 1.25, 1.5, 2.75, 18.5, 26.5, 27.5, 28.25, 29.25, 30.25]
  seen = stops.map(step => {
    scroll_to_step(tab, id, step)
    snapshot(tab, id)
  })

  expect seen[1] != seen[2]
  scroll_to_step(tab, id, 36.0)
  for i, step in reverse stops {
    scroll_to_step(tab, id, step)
    expect snapshot(tab, id) == seen[i]
  }
}

test "nothing moves while the reader keeps still, even with the cup in the air" {
  tab = open_tab("/")
  scroll_to_step(tab, "original", 29.5)
  before = snapshot(tab, "original")
  wait(2s)
  expect snapshot(tab, "original") == before
}

test "a napkin leaves the first story as it was" {
  tab = open_tab("/")
  scroll_to_step(tab, "original", 31.25)
  before = snapshot(tab, "original")
  tab.click(css(".at-back"))
  scroll_to_step(tab, "original", 31.25)
  expect snapshot(tab, "original") == before
}

test "with reduced motion, each step is a still picture" {
  tab = open_blank_tab()
  tab.set_reduced_motion(true)
  tab.visit("/")
  scroll_to_step(tab, "original", 2.1)
  early = snapshot(tab, "original")
  expect tab.count(css(".laid")) == 2
  scroll_to_step(tab, "original", 2.5)
  expect snapshot(tab, "original") == early
}

test "on a phone, the card that's playing shows under the stage" {
  tab = open_tab("/")
  tab.resize(360, 700)
  card = tab.bounding_box(css(".steps > li:nth-child(27)"))
  tab.scroll_by(css("html"), 0.0, card.y + card.height / 2.0 - 560.0)
  wait(100ms)
  expect tab.texts(css(".current h3")) == ["Yesenia slaps down the 5‑4."]
  placard = tab.bounding_box(css(".current .placard"))
  expect not placard.overlaps(tab.bounding_box(css(".stage")))
    and placard.y + placard.height <= 700.0
  expect not tab.overflows_horizontally(css("html"))
}

test "clicking about at random breaks nothing" {
  set_time_limit(120s)
  open_tab("/").run_random_steps(30)
}
