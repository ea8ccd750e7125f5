// Scrolling back undoes everything, and nothing moves by itself. window_sizes.tests tries that in
// the smallest window, and skipping.tests after a skip.
import test_tabs { css, open_tab, wait }
import ../testing/answers { main_stories, story_of }
import ../testing/helpers { scroll_to_section, scroll_to_step }
import ../testing/snapshots { Observer }

with test_tabs

test "scrolling back through a replay restores every shape's place, color and opacity" {
  set_time_limit(10m)
  story = each(main_stories)
  (tab, id) = (story.open(), story.id())
  var observer = Observer(tab)

  // Step 18 is a pass, if the story lasts that long. The last four stops are in the middle of
  // fades.
  last = F64(tab.count(story.part(".turn")))
  stops = [0.5, 1.25, 1.5, 2.75, 18.5].filter(step => step < last - 1.5)
    + [-1.5, -0.5, 0.25, 0.5, 1.25, 1.5, 2.25, 3.1, 3.25, 3.4, 4.25].map(step => last + step)
  seen = stops.map(step => {
    scroll_to_step(tab, id, step)
    observer.snapshot("#{id} .replay")
  })

  expect seen[2].changes_since(seen[1]).has("shapes")
  expect seen[seen.size - 1].paint.keys().any(selector => selector.starts_with("[opacity='0.80"))
  scroll_to_step(tab, id, last + 10.0)
  for i, step in reverse stops {
    scroll_to_step(tab, id, step)
    expect observer.snapshot("#{id} .replay").changes_since(seen[i]) == []
  }
}

test "scrolling back past the shop signs and the verdict restores them too" {
  set_time_limit(10m)
  story = each(main_stories)
  (tab, id) = (story.open(), story.id())
  var observer = Observer(tab)

  // Each is seen below the window, on its way in, and in full.
  stops = [".exhibit-b", ".exhibit-c", ".exhibit-d", ".verdict"].flat_map(
    section => [850.0, 500.0, 0.0].map(top => ("#{id} {section}", top))
  )
  seen = stops.map(((section, top)) => {
    scroll_to_section(tab, section, top)
    observer.snapshot(section)
  })

  expect seen[2].paint.has("[class='sign']") and seen[2].paint.has("[fill='var(--own)']")
  scroll_to_section(tab, "#{id} + .repair", 0.0)
  for i, (section, top) in reverse stops {
    scroll_to_section(tab, section, top)
    expect observer.snapshot(section).changes_since(seen[i]) == []
  }
}

test "scrolling back undoes the relief, the lean and the party" {
  set_time_limit(10m)
  story = each(story_of(:back, 4), story_of(:front, 4))
  tab = story.open()
  var observer = Observer(tab)
  stops = [28.25, 29.25, 30.25, 32.25].filter(step => story.fate == :saved or step < 31.0)
  seen = stops.map(step => {
    scroll_to_step(tab, "retrial", step)
    observer.snapshot("#retrial .stage")
  })

  expect seen[2].changes_since(seen[1]).has("shapes")
  scroll_to_section(tab, ".scoreboard", 0.0)
  for i, step in reverse stops {
    scroll_to_step(tab, "retrial", step)
    expect observer.snapshot("#retrial .stage").changes_since(seen[i]) == []
  }
}

test "a jump from the end to the top undoes everything at once" {
  set_time_limit(5m)
  tab = open_tab("/")
  var observer = Observer(tab)
  unread = observer.snapshot("main")
  for section in [
    ".cast", ".steps", ".exhibit-b", ".exhibit-c", ".exhibit-d", ".verdict", ".repair",
  ] {
    scroll_to_section(tab, section, 0.0)
  }

  expect tab.count(css(".stain")) == 1
  scroll_to_section(tab, "#opening", 0.0)
  expect observer.snapshot("main").changes_since(unread) == []
}

test "nothing moves while the reader keeps still, even with the cup in the air" {
  set_time_limit(120s)
  tab = open_tab("/")
  var observer = Observer(tab)
  scroll_to_step(tab, "original", 29.5)
  before = observer.snapshot(".replay")
  wait(2s)
  expect observer.snapshot(".replay").changes_since(before) == []
}
