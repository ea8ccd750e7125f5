import test_tabs { BrowserTab, css, open_blank_tab, open_tab, wait }
import ../testing/answers { main_stories, story_of }
import ../testing/helpers { scroll_to_section, scroll_to_step }
import ../testing/snapshots { Observer }

with test_tabs

test "scrolling back through a replay restores every shape's place, color and opacity" {
  set_time_limit(10m)
  story = each(main_stories)
  (tab, id) = (story.open(), story.id())
  var observer = Observer(tab)

  // Step 18 is a pass, if the story lasts that long. The last four stops are in the middle of
  // fades.
  last = F64(tab.count(story.part(".turn")))
  stops = [0.5, 1.25, 1.5, 2.75, 18.5].filter(step => step < last - 1.5)
    + [-1.5, -0.5, 0.25, 0.5, 1.25, 1.5, 2.25, 3.1, 3.25, 3.4, 4.25].map(step => last + step)
  seen = stops.map(step => {
    scroll_to_step(tab, id, step)
    observer.snapshot("#{id} .replay")
  })

  expect seen[2].changes_since(seen[1]).has("shapes")
  expect seen[seen.size - 1].paint.keys().any(selector => selector.starts_with("[opacity='0.80"))
  scroll_to_step(tab, id, last + 10.0)
  for i, step in reverse stops {
    scroll_to_step(tab, id, step)
    expect observer.snapshot("#{id} .replay").changes_since(seen[i]) == []
  }
}

test "scrolling back past the shop signs and the verdict restores them too" {
  set_time_limit(10m)
  story = each(main_stories)
  (tab, id) = (story.open(), story.id())
  var observer = Observer(tab)

  // Each is seen below the window, on its way in, and in full.
  stops = [".exhibit-b", ".exhibit-c", ".exhibit-d", ".verdict"].flat_map(
    section => [850.0, 500.0, 0.0].map(top => ("#{id} {section}", top))
  )
  seen = stops.map(((section, top)) => {
    scroll_to_section(tab, section, top)
    observer.snapshot(section)
  })

  expect seen[2].paint.has("[class='sign']") and seen[2].paint.has("[fill='var(--own)']")
  scroll_to_section(tab, "#{id} + .repair", 0.0)
  for i, (section, top) in reverse stops {
    scroll_to_section(tab, section, top)
    expect observer.snapshot(section).changes_since(seen[i]) == []
  }
}

test "scrolling back undoes the relief, the lean and the party" {
  set_time_limit(10m)
  story = each(story_of(:back, 4), story_of(:front, 4))
  tab = story.open()
  var observer = Observer(tab)
  stops = [28.25, 29.25, 30.25, 32.25].filter(step => story.fate == :saved or step < 31.0)
  seen = stops.map(step => {
    scroll_to_step(tab, "retrial", step)
    observer.snapshot("#retrial .stage")
  })

  expect seen[2].changes_since(seen[1]).has("shapes")
  scroll_to_section(tab, ".scoreboard", 0.0)
  for i, step in reverse stops {
    scroll_to_step(tab, "retrial", step)
    expect observer.snapshot("#retrial .stage").changes_since(seen[i]) == []
  }
}

test "a jump from the end to the top undoes everything at once" {
  set_time_limit(5m)
  tab = open_tab("/")
  var observer = Observer(tab)
  unread = observer.snapshot("main")
  for section in [
    ".cast", ".steps", ".exhibit-b", ".exhibit-c", ".exhibit-d", ".verdict", ".repair",
  ] {
    scroll_to_section(tab, section, 0.0)
  }

  expect tab.count(css(".stain")) == 1
  scroll_to_section(tab, "#opening", 0.0)
  expect observer.snapshot("main").changes_since(unread) == []
}

test "nothing moves while the reader keeps still, even with the cup in the air" {
  set_time_limit(120s)
  tab = open_tab("/")
  var observer = Observer(tab)
  scroll_to_step(tab, "original", 29.5)
  before = observer.snapshot(".replay")
  wait(2s)
  expect observer.snapshot(".replay").changes_since(before) == []
}

test "with reduced motion, each step is a still picture" {
  set_time_limit(120s)
  tab = open_blank_tab()
  var observer = Observer(tab)
  tab.set_reduced_motion(true)
  tab.visit("/")
  scroll_to_step(tab, "original", 2.1)
  (early, card) = (observer.snapshot(".stage"), tab.texts(css(".current")))
  expect tab.count(css(".laid")) == 2
  scroll_to_step(tab, "original", 2.5)
  expect observer.snapshot(".stage").changes_since(early) == []
  expect tab.texts(css(".current")) == card
}

test "with reduced motion, the relief and the party are still pictures too" {
  set_time_limit(120s)
  tab = each(story_of(:back, 4), story_of(:front, 4)).open()
  tab.set_reduced_motion(true)
  for step in [29.0, 30.0] {
    pictures = [0.1, 0.6].map(share => {
      scroll_to_step(tab, "retrial", step + share)
      tab.bounding_boxes(css("#retrial .scene g"))
    })

    expect pictures[0] == pictures[1] and tab.count(css(".shout")) == 1
  }
}

// Where both cups are, and how much of the story is on the stage.
fn progress(tab: BrowserTab) -> (List<Text?>, List<Int>) {
  cups = [".flying-cup", ".cup"].map(cup => tab.attribute(css(cup), "transform"))
  (cups, [".laid", ".stain", ".hop", ".hinge"].map(part => tab.count(css(part))))
}

test "reduced motion leaves out the movement, and nothing that it leads to" {
  set_time_limit(5m)
  (moving, still) = (open_tab("/"), open_tab("/", browser: "still"))
  still.set_reduced_motion(true)

  // The opening has just two pictures, which are the two ends of the cup's flight.
  var pictures = List.filled(1, progress(moving))
  for top in 0..=700 by 50 {
    for tab in [moving, still] { scroll_to_section(tab, "#opening", -F64(top)) }
    if pictures.last() != progress(still) { pictures.push(progress(still)) }
  }

  expect pictures[1..] == [progress(moving)]

  // The fall is left out, since the cup is moving until the next step begins.
  for step in 0..33 {
    if step == 29 { continue }
    scroll_to_step(moving, "original", F64(step) + 0.98)
    scroll_to_step(still, "original", F64(step) + 0.1)
    expect progress(still) == progress(moving)
  }
}

test "asking for reduced motion partway down doesn't strand the opening's cup on the table" {
  tab = open_tab("/")
  midair = tab.attribute(css(".flying-cup"), "transform")
  scroll_to_section(tab, ".cast", 0.0)
  expect tab.attribute(css(".flying-cup"), "transform") != midair
  tab.set_reduced_motion(true)
  scroll_to_section(tab, "#opening", 0.0)
  expect tab.attribute(css(".flying-cup"), "transform") == midair
}

test "on a phone, the card that's playing shows under the stage" {
  tab = open_tab("/")
  tab.resize(360, 700)
  card = tab.bounding_box(css(".steps > li:nth-child(27)"))
  tab.scroll_by(css("html"), 0.0, card.y + card.height / 2.0 - 560.0)
  wait(100ms)
  expect tab.texts(css(".current h3")) == ["Yesenia slaps down the 5‑4."]
  placard = tab.bounding_box(css(".current .placard"))
  expect not placard.overlaps(tab.bounding_box(css(".stage")))
    and placard.y + placard.height <= 700.0
  expect not tab.overflows_horizontally(css("html"))
}

test "clicking about at random breaks nothing" {
  set_time_limit(120s)
  open_tab("/").run_random_steps(30)
}
