// The shopkeeper's notebook: its rows, its sorting and its fit in a narrow window.
import test_tabs { BrowserTab, css, open_blank_tab, open_tab, role }
import ../dominoes/players { Player }
import ../testing/answers { stories, story_of }
import ../testing/helpers { wedge }

with test_tabs

test "a click on its invitation opens the notebook" {
  tab = open_tab("/")
  expect not tab.is_visible(css(".ledger tbody"))
  tab.click("Check the shopkeeper’s notebook")
  expect tab.texts(css(".ledger tbody tr"))[1] == "2 Yesenia 6‑5 143 36 48"
}

test "the notebook has its own story's slams, as far as the spill" {
  story = each(stories)
  tab = story.open()
  tab.press_in(story.part(".ledger summary"), "enter")
  expect tab.texts(story.part(".ledger thead tr"))
    == ["No. Player Tile Force (N) Quality (points) Hop (mm)"]
  expect tab.texts(story.part(".ledger tbody tr")) == story.rows().map(row => {
    quality = row.quality.map(points => " {points}") else ""
    "{row.number} {row.player.label} {row.tile} {row.force}{quality} {row.length}"
  })
}

// A slam's cells, leaving out any that a reader would have to scroll sideways to see.
fn in_sight(tab: BrowserTab, id: Str, place: Int, width: Int) -> List<Text> {
  cells = css("#{id} .ledger tbody tr:nth-child({place}) td")
  var seen = List<Text>()
  for i, box in tab.bounding_boxes(cells) {
    if 0.0 <= box.x <= F64(width) - box.width { seen.push(tab.texts(cells)[i]) }
  }

  seen
}

test "on a phone, a slam's figures are all in sight, and the longest hop can be sorted to the top" {
  set_time_limit(120s)
  (width, height) = each((390, 800), (320, 200))
  tab = open_tab("/")
  tab.resize(width, height)
  tab.press_in(css("summary"), "enter")
  expect in_sight(tab, "original", 4, width) == ["4", "Doña Tata", "6‑1", "56", "104", "16"]

  for _ in 0..2 { tab.press_in("Hop (mm)", "enter") }
  expect in_sight(tab, "original", 1, width) == ["24", "Yesenia", "5‑4", "197", "", "63"]

  wedge(tab, :front, 12)
  tab.press_in(css("#retrial summary"), "enter")
  expect in_sight(tab, "retrial", 17, width) == ["17", "Ramón", "3‑1", "342", "", "136"]
}

const headings: List<Text> = ["No.", "Player", "Tile", "Force (N)", "Quality (points)", "Hop (mm)"]

test "from 320 wide up, nothing in either notebook has to be scrolled sideways or is cut short" {
  set_time_limit(5m)
  tab = story_of(:front, 12).open()
  for id in ["original", "retrial"] { tab.press_in(css("#{id} summary"), "enter") }
  for width in [320, 360, 412, 480, 590, 640, 704, 705, 768, 1280] {
    tab.resize(width, 800)
    expect not tab.overflows_horizontally(css("html, .ledger [role=region], .ledger td"))
    boxes = tab.bounding_boxes(css(".ledger :is(td, th span)"))
    expect boxes.all(box => 0.0 <= box.x <= F64(width) - box.width)

    // A screen reader tells the figures apart by their columns, so a row keeps even an empty cell.
    expect boxes.size == 6 * (1 + 25 + 1 + 17)
    expect tab.texts(role(:columnheader)) == headings + headings

    // The headings have the smallest type, on lines 1.4 times its size.
    expect tab.bounding_boxes(css(".ledger th span")).all(heading => heading.height >= 1.4 * 12.0)
  }
}

test "in the narrowest window, a tap on any heading sorts by it, and a second turns it around" {
  set_time_limit(5m)
  tab = open_blank_tab()
  tab.add_touch_screen()
  tab.resize(320, 568)
  tab.visit("/")
  tab.tap(css("summary"))
  expect not tab.overflows_horizontally(css(".ledger [role=region]"))
  for (column, least, most) in [
    (6, "5", "63"), (5, "0", "104"), (4, "21", "366"), (3, "0‑0", "6‑6"),
    (2, "Don Fello", "Yesenia"), (1, "1", "25"),
  ] {
    for first in [least, most] {
      tab.tap(headings[column - 1])
      expect in_sight(tab, "original", 1, 320)[column - 1] == first
    }
  }
}

fn first_row(tab: BrowserTab, id: Str) -> Text { tab.texts(css("#{id} .ledger tbody tr"))[0] }

test "each notebook has its own order, and a new napkin's starts closed and unsorted" {
  set_time_limit(120s)
  tab = story_of(:back, 12).open()
  for id in ["original", "retrial"] { tab.press_in(css("#{id} summary"), "enter") }
  tab.press_in(css("#retrial th button", text: "Force (N)"), "enter")
  expect first_row(tab, "retrial") == "4 Doña Tata 6‑1 56 104 38"
  expect first_row(tab, "original") == "1 Ramón 6‑6 366 9"

  wedge(tab, :left, 12)
  expect tab.is_visible(css("#original .ledger tbody"))
  expect not tab.is_visible(css("#retrial .ledger tbody"))
  tab.press_in(css("#retrial summary"), "enter")
  expect first_row(tab, "retrial") == "1 Ramón 6‑6 366 4"
}
