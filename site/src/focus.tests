// Checks that a reader can see whatever has the keyboard's focus.
import test_tabs { BoundingBox, BrowserTab, css, open_tab, wait }
import ./helpers { wedge }

with test_tabs

const skip = "Skip to the ending"

fn press(tab: BrowserTab, key: Str) {
  tab.press(key)
  wait(100ms)
}

// A fold's mark is drawn around its label, and is wider than the others.
fn focus_mark(tab: BrowserTab) -> BoundingBox {
  (marked, reach) = if tab.count(css(".folds :focus")) == 1 {
    ("label:has(:focus)", 7.0)
  } else {
    (":focus", 4.0)
  }

  box = tab.bounding_box(css(marked))
  BoundingBox {
    x: box.x - reach,
    y: box.y - reach,
    width: box.width + 2.0 * reach,
    height: box.height + 2.0 * reach,
  }
}

// A stage that leaves part of the window free is drawn over what passes under it.
fn is_focus_in_view(tab: BrowserTab, width: Int, height: Int) -> Bool {
  mark = focus_mark(tab)
  covers = tab.bounding_boxes(css(".stage")).filter(stage => stage.height < F64(height))
  0.0 <= mark.x <= F64(width) - mark.width
    and 0.0 <= mark.y <= F64(height) - mark.height
    and not covers.any(stage => stage.overlaps(mark))
}

test "tabbing back to the skip shows all of it, and it still stops before the last slam" {
  set_time_limit(5m)
  (width, height) = each((960, 1000), (390, 800))
  tab = open_tab("/")
  tab.resize(width, height)
  wedge(tab, :left, 12)
  for key in ["tab", "enter", "shift+tab"] { press(tab, key) }
  expect tab.is_focused(skip) and is_focus_in_view(tab, width, height)

  tab.focus(css("#retrial summary"))
  press(tab, "shift+tab")
  expect tab.is_focused(skip) and is_focus_in_view(tab, width, height)

  press(tab, "enter")
  expect tab.texts(css("#retrial .current .kicker")) == ["Tile 19"]
  expect tab.count(css("#retrial .laid")) == 18

  // The reading line is four fifths of the way down, and three tenths of the step is past it.
  step = tab.bounding_box(css("#last-tile"))
  expect (step.y + 0.3 * step.height - 0.8 * F64(height)).abs() < 1.0
}
