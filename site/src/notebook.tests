// Tries the notebook in narrow windows. signs.tests reads back all of its rows.
import test_tabs { BrowserTab, css, open_tab }
import ./helpers { wedge }

with test_tabs

// A slam's cells, leaving out any that a reader would have to scroll sideways to see.
fn in_sight(tab: BrowserTab, id: Str, place: Int, width: Int) -> List<Text> {
  cells = css("#{id} .ledger tbody tr:nth-child({place}) td")
  var seen = List<Text>()
  for i, box in tab.bounding_boxes(cells) {
    if 0.0 <= box.x <= F64(width) - box.width { seen.push(tab.texts(cells)[i]) }
  }

  seen
}

test "on a phone, a slam's figures are all in sight, and the longest hop can be sorted to the top" {
  set_time_limit(120s)
  (width, height) = each((390, 800), (320, 200))
  tab = open_tab("/")
  tab.resize(width, height)
  tab.press_in(css("summary"), "enter")
  expect in_sight(tab, "original", 4, width) == ["4", "Doña Tata", "6‑1", "56", "104", "16"]

  for _ in 0..2 { tab.press_in("Hop (mm)", "enter") }
  expect in_sight(tab, "original", 1, width) == ["24", "Yesenia", "5‑4", "197", "", "63"]

  wedge(tab, :front, 12)
  tab.press_in(css("#retrial summary"), "enter")
  expect in_sight(tab, "retrial", 17, width) == ["17", "Ramón", "3‑1", "342", "", "136"]
}
