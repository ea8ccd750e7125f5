// Reads the replay by Page Down, Page Up and Space.
import test_tabs { BrowserTab, css, open_tab }
import ../testing/answers { story_of }
import ../testing/boxes { covering_stages, resized }
import ../testing/helpers { press, scroll_to_section, wedge }

with test_tabs

// Presses a key until `is_done`, and gives the places of the cards that never showed under the
// scene.
fn missed_cards(
  tab: BrowserTab,
  id: Str,
  height: Int,
  key: Str,
  is_done: fn() -> Bool,
) -> List<Int> {
  cards = css("#{id} .placard")
  var missed = List.filled_by(tab.count(cards), i => i)
  for _ in 0..100 {
    (stage, boxes) = (tab.bounding_box(css("#{id} .stage")), tab.bounding_boxes(cards))
    top = max(stage.y + stage.height, 0.0)
    missed.retain(i => boxes[i].y >= F64(height) or boxes[i].y + boxes[i].height <= top)
    if is_done() { return missed }
    press(tab, key)
  }

  panic("the key should have got there by now")
}

fn top_of(tab: BrowserTab, selector: Str) -> F64 { tab.bounding_box(css(selector)).y }

test "in an upright window, paging shows every card under the scene" {
  set_time_limit(10m)
  (width, height) = each((960, 1000), (768, 1024), (390, 800))
  tab = open_tab("/")
  tab.resize(width, height)
  expect tab.count(css(".placard")) == 33
  expect missed_cards(tab, "original", height, "pagedown", () => top_of(tab, ".exhibit-b") <= 0.0)
    == []
  expect missed_cards(tab, "original", height, "pageup", () => top_of(tab, "main") == 0.0) == []

  wedge(tab, :left, 12)
  expect missed_cards(
    tab,
    "retrial",
    height,
    "space",
    () => top_of(tab, "#retrial .exhibit-b") <= 0.0,
  ) == []
}

// A reader may have left the focus anywhere, and Space only scrolls if that isn't on a control.
test "in any layout, a press scrolls most of the room that the cards have, and no farther" {
  set_time_limit(10m)
  (width, height) = each(
    (320, 200),
    (320, 464),
    (320, 465),
    (624, 624),
    (625, 625),
    (740, 360),
    (1080, 1920),
    (1280, 800),
  )
  tab = story_of(:left, 12).open()
  window = resized(tab, width, height)
  room = window.height - (covering_stages(tab, window).last()?.height else 0.0)
  for focused in ["#retrial", ".skip", "#original summary", "#original + .repair :checked"] {
    tab.focus(css(focused))
    scroll_to_section(tab, "#retrial .steps > li:nth-child(9)", 0.0)
    presses = [("pagedown", 1.0), ("pageup", -1.0), ("space", 1.0), ("shift+space", -1.0)]
    for (key, way) in presses[..if focused == "#retrial" { 4 } else { 2 }] {
      before = top_of(tab, "main")
      press(tab, key)
      expect room / 2.0 < way * (before - top_of(tab, "main")) <= room
    }
  }
}

test "where there's no stage, choosing a fold or sorting at the top of the window moves nothing" {
  set_time_limit(120s)
  tab = open_tab("/")
  tab.resize(390, 800)
  tab.press_in(css("summary"), "enter")
  for (section, control, key) in [
    (".ledger", "th:first-child button", "tab"),
    (".folds", "[value='2']", "right"),
  ] {
    press(tab, "pagedown")
    scroll_to_section(tab, section, 100.0)
    place = top_of(tab, "main")
    tab.click(css("{section} {control}"))
    press(tab, key)
    expect top_of(tab, "main") == place
  }

  expect tab.texts(css(".folds label:has(:checked)")) == ["4 mm"]
}
