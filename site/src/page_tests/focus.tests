// Checks that a reader can see whatever has the keyboard's focus.
import test_tabs { BoundingBox, BrowserTab, css, open_tab }
import ../testing/boxes { covering_stages, grown, resized }
import ../testing/helpers { press, scroll_to_section, wedge }

with test_tabs

const skip = "Skip to the ending"

// A fold's mark is drawn around its label, and is wider than the others.
fn focus_mark(tab: BrowserTab) -> BoundingBox {
  (marked, reach) = if tab.count(css(".folds :focus")) == 1 {
    ("label:has(:focus)", 7.0)
  } else {
    (":focus", 4.0)
  }

  grown(tab.bounding_box(css(marked)), reach)
}

// A control that's too tall to show whole, as the notebook is, has to fill half of the window.
fn is_focus_in_view(tab: BrowserTab, window: BoundingBox) -> Bool {
  (mark, bottom) = (focus_mark(tab), window.height)
  is_level = if mark.height + 16.0 > bottom {
    min(mark.y + mark.height, bottom) - max(mark.y, 0.0) >= bottom / 2.0
  } else {
    0.0 <= mark.y <= bottom - mark.height
  }

  is_level
    and 0.0 <= mark.x <= window.width - mark.width
    and not covering_stages(tab, window).any(stage => stage.overlaps(mark))
}

test "tabbing back to the skip shows all of it, and it still stops before the last slam" {
  set_time_limit(5m)
  (width, height) = each((960, 1000), (390, 800))
  tab = open_tab("/")
  window = resized(tab, width, height)
  wedge(tab, :left, 12)
  for key in ["tab", "enter", "shift+tab"] { press(tab, key) }
  expect tab.is_focused(skip) and is_focus_in_view(tab, window)

  tab.focus(css("#retrial summary"))
  press(tab, "shift+tab")
  expect tab.is_focused(skip) and is_focus_in_view(tab, window)

  press(tab, "enter")
  expect tab.texts(css("#retrial .current .kicker")) == ["Tile 19"]
  expect tab.count(css("#retrial .laid")) == 18

  // The reading line is four fifths of the way down, and three tenths of the step is past it.
  step = tab.bounding_box(css("#last-tile"))
  expect (step.y + 0.3 * step.height - 0.8 * F64(height)).abs() < 1.0
}

// Each story has a notebook with 8 stops and a workbench with 5. Then there's the skip, and 16
// squares.
const stop_count = 2 * (8 + 5) + 1 + 16

// Under 330 wide, a test measures the neighbors' cards two lines taller than they are when a key is
// pressed, so it would see every control out of its place.
test "every control that Tab reaches comes into view with its mark, from either direction" {
  set_time_limit(10m)
  (width, height) = each((340, 200), (340, 465), (960, 1000), (1280, 800))
  tab = open_tab("/")
  window = resized(tab, width, height)
  wedge(tab, :left, 12)
  for id in ["retrial", "original"] { tab.press_in(css("#{id} summary"), "enter") }

  var hidden = List<Text>()
  for (key, last) in [("tab", ".board > :last-child"), ("shift+tab", "#original summary")] {
    for _ in 1..stop_count {
      tab.press(key)
      if not is_focus_in_view(tab, window) { hidden.push("{key}: {tab.name_of(css(":focus"))}") }
    }

    expect tab.is_focused(css(last))
  }

  expect hidden == []
}

test "a control that only just shows is moved until its mark does too" {
  set_time_limit(5m)
  tab = open_tab("/")
  window = resized(tab, 390, 800)
  wedge(tab, :left, 12)
  for (before, control, top) in [
    ("#original + .repair .at-left", ".skip", 481.0),
    ("#original summary", "#original + .repair :checked", 4.0),
    ("#original + .repair :checked", "#original + .repair .at-front", 755.0),
  ] {
    tab.focus(css(before))
    scroll_to_section(tab, control, top)
    press(tab, "tab")
    expect tab.is_focused(css(control)) and is_focus_in_view(tab, window)
  }
}
