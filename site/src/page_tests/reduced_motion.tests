// With reduced motion, each step is one still picture of where its movement leads.
import test_tabs { BrowserTab, css, open_blank_tab, open_tab }
import ../testing/answers { story_of }
import ../testing/helpers { scroll_to_section, scroll_to_step }
import ../testing/snapshots { Observer }

with test_tabs

test "with reduced motion, each step is a still picture" {
  set_time_limit(120s)
  tab = open_blank_tab()
  var observer = Observer(tab)
  tab.set_reduced_motion(true)
  tab.visit("/")
  scroll_to_step(tab, "original", 2.1)
  (early, card) = (observer.snapshot(".stage"), tab.texts(css(".current")))
  expect tab.count(css(".laid")) == 2
  scroll_to_step(tab, "original", 2.5)
  expect observer.snapshot(".stage").changes_since(early) == []
  expect tab.texts(css(".current")) == card
}

test "with reduced motion, the relief and the party are still pictures too" {
  set_time_limit(120s)
  tab = each(story_of(:back, 4), story_of(:front, 4)).open()
  tab.set_reduced_motion(true)
  for step in [29.0, 30.0] {
    pictures = [0.1, 0.6].map(share => {
      scroll_to_step(tab, "retrial", step + share)
      tab.bounding_boxes(css("#retrial .scene g"))
    })

    expect pictures[0] == pictures[1] and tab.count(css(".shout")) == 1
  }
}

// Where both cups are, and how much of the story is on the stage.
fn progress(tab: BrowserTab) -> (List<Text?>, List<Int>) {
  cups = [".flying-cup", ".cup"].map(cup => tab.attribute(css(cup), "transform"))
  (cups, [".laid", ".stain", ".hop", ".hinge"].map(part => tab.count(css(part))))
}

test "reduced motion leaves out the movement, and nothing that it leads to" {
  set_time_limit(5m)
  (moving, still) = (open_tab("/"), open_tab("/", browser: "still"))
  still.set_reduced_motion(true)

  // The opening has just two pictures, which are the two ends of the cup's flight.
  var pictures = List.filled(1, progress(moving))
  for top in 0..=700 by 50 {
    for tab in [moving, still] { scroll_to_section(tab, "#opening", -F64(top)) }
    if pictures.last() != progress(still) { pictures.push(progress(still)) }
  }

  expect pictures[1..] == [progress(moving)]

  // The fall is left out, since the cup is moving until the next step begins.
  for step in 0..33 {
    if step == 29 { continue }
    scroll_to_step(moving, "original", F64(step) + 0.98)
    scroll_to_step(still, "original", F64(step) + 0.1)
    expect progress(still) == progress(moving)
  }
}

test "asking for reduced motion partway down doesn't strand the opening's cup on the table" {
  tab = open_tab("/")
  midair = tab.attribute(css(".flying-cup"), "transform")
  scroll_to_section(tab, ".cast", 0.0)
  expect tab.attribute(css(".flying-cup"), "transform") != midair
  tab.set_reduced_motion(true)
  scroll_to_section(tab, "#opening", 0.0)
  expect tab.attribute(css(".flying-cup"), "transform") == midair
}
