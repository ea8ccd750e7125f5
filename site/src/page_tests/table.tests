// How the table stands and tips, and which of its legs are drawn on the ground.
import test_tabs { BrowserTab, css, open_tab }
import ../physics/wobble { Leg }
import ../testing/answers { Story, main_stories, story_of }
import ../testing/helpers { scroll_to_step }

with test_tabs

test "a slam tips the top, which then comes back to rest" {
  tab = open_tab("/")
  resting = tab.attribute(css(".top"), "transform")
  scroll_to_step(tab, "original", 2.45)
  expect tab.attribute(css(".top"), "transform") != resting
  scroll_to_step(tab, "original", 2.98)
  expect tab.attribute(css(".top"), "transform") == resting
}

table floor_under(leg: Leg) -> F64 {
  :front          => 362.9
  :left or :right => 180.0
  :back           => -2.9
}

// A leg's stroke ends 8 above the floor that it stands on, or 14 above a napkin, which is drawn
// 2.5 thick for each millimeter.
fn legs_in_the_air(tab: BrowserTab, story: Story, drawing: Str) -> List<Leg> {
  Leg.all.filter(leg => {
    bone = tab.attribute(story.part("{drawing} .leg[data-leg={leg.name}]"), "d")
    foot = bone?.split(' ').list().last()?.to_float() else panic("a leg ends in a number")
    standing = match story.napkin {
      some(napkin) if napkin.leg == leg => 14.0 + 2.5 * F64(napkin.fold)
      else => 8.0
    }

    floor_under(leg) - foot > standing + 0.2
  })
}

test "the table stands on the legs that it's said to rock on, and at rest has just one in the air" {
  set_time_limit(120s)
  story = each(main_stories + [story_of(:front, 2), story_of(:front, 6)])
  tab = story.open()
  caption = tab.texts(story.part(".notice:last-child .words"))[0]
  standing = Leg.all.filter(leg => caption.contains(leg.name))
  expect standing.size == 2

  for drawing in [".scene", "+ .repair"] {
    loose = legs_in_the_air(tab, story, drawing)
    expect loose.size == 1 and not standing.has(loose[0])
  }

  // Each player's first slam tips the top one way, and then the other.
  for step in [1.0, 2.0, 3.0, 4.0].flat_map(turn => [turn + 0.44, turn + 0.65]) {
    scroll_to_step(tab, story.id(), step)
    expect not legs_in_the_air(tab, story, ".scene").any(leg => standing.has(leg))
  }
}

test "a table with no wobble keeps all four feet down, and its top doesn't tip" {
  set_time_limit(120s)
  story = story_of(each(Leg.front, Leg.back), 4)
  tab = story.open()
  resting = tab.attribute(story.part(".top"), "transform")
  expect legs_in_the_air(tab, story, "+ .repair") == []
  for step in [1.44, 2.44, 3.44, 4.44] {
    scroll_to_step(tab, story.id(), step)
    expect legs_in_the_air(tab, story, ".scene") == []
    expect tab.attribute(story.part(".top"), "transform") == resting
  }
}
