// Checks that Exhibit A's flags, labels and ruler can be seen once it has settled.
import test_tabs { BoundingBox, BrowserTab, css }
import ./answers { Story, story_of }
import ./helpers { scroll_to_section }

with test_tabs

// "The rings" is the last step but one.
fn settle(tab: BrowserTab, story: Story, from_end: Int) {
  step = "#{story.id()} .steps > li:nth-last-child({from_end})"
  line = tab.bounding_box(css("#reading-line")).y
  scroll_to_section(tab, step, line - 0.7 * tab.bounding_box(css(step)).height)
}

// A box leaves out half of the line that's drawn around it.
fn grown(box: BoundingBox, by: F64) -> BoundingBox {
  BoundingBox {
    x: box.x - by,
    y: box.y - by,
    width: box.width + 2.0 * by,
    height: box.height + 2.0 * by,
  }
}

fn is_within(inner: BoundingBox, outer: BoundingBox) -> Bool {
  0.0 <= inner.x - outer.x <= outer.width - inner.width
    and 0.0 <= inner.y - outer.y <= outer.height - inner.height
}

test "with 12 mm under the front leg, both flags, the ruler and the seven labels are on the screen" {
  set_time_limit(120s)
  story = story_of(:front, 12)
  tab = story.open()
  for (width, height) in [(412, 915), (360, 800), (1280, 1024)] {
    tab.resize(width, height)
    settle(tab, story, 2)
    window = BoundingBox { x: 0.0, y: 0.0, width: F64(width), height: F64(height) }
    signs = tab.bounding_boxes(story.part(":is(.flag rect, .ruler, .hop-label)"))
    expect signs.size == 2 + 1 + 7
    expect signs.filter(sign => not is_within(grown(sign, 2.0), window)) == []
  }
}
