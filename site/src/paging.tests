// Reads the replay by Page Down, Page Up and Space.
import test_tabs { BrowserTab, css, open_tab, wait }
import ./helpers { wedge }

with test_tabs

fn press(tab: BrowserTab, key: Str) {
  tab.press(key)
  wait(100ms)
}

// Presses a key until `is_done`, and gives the places of the cards that never showed under the
// scene.
fn missed_cards(
  tab: BrowserTab,
  id: Str,
  height: Int,
  key: Str,
  is_done: fn() -> Bool,
) -> List<Int> {
  cards = css("#{id} .placard")
  var missed = List.filled_by(tab.count(cards), i => i)
  for _ in 0..100 {
    (stage, boxes) = (tab.bounding_box(css("#{id} .stage")), tab.bounding_boxes(cards))
    top = max(stage.y + stage.height, 0.0)
    missed.retain(i => boxes[i].y >= F64(height) or boxes[i].y + boxes[i].height <= top)
    if is_done() { return missed }
    press(tab, key)
  }

  panic("the key should have got there by now")
}

fn top_of(tab: BrowserTab, selector: Str) -> F64 { tab.bounding_box(css(selector)).y }

test "in an upright window, paging shows every card under the scene" {
  set_time_limit(10m)
  (width, height) = each((960, 1000), (768, 1024), (390, 800))
  tab = open_tab("/")
  tab.resize(width, height)
  expect tab.count(css(".placard")) == 33
  expect missed_cards(tab, "original", height, "pagedown", () => top_of(tab, ".exhibit-b") <= 0.0)
    == []
  expect missed_cards(tab, "original", height, "pageup", () => top_of(tab, "main") == 0.0) == []

  wedge(tab, :left, 12)
  expect missed_cards(
    tab,
    "retrial",
    height,
    "space",
    () => top_of(tab, "#retrial .exhibit-b") <= 0.0,
  ) == []
}
