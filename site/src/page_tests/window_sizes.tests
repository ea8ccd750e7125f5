// Tries the page in windows from the smallest up, and on both sides of each change of layout.
import test_tabs { BoundingBox, BrowserTab, css, open_tab, wait }
import ../testing/answers { story_of }
import ../testing/boxes { are_apart, covering_stages, grown, is_within, resized }
import ../testing/helpers { scroll_to_section }
import ../testing/snapshots { Observer }

with test_tabs

const tabletop = ".top > rect:first-child"
const tile_24 = ".steps > li:nth-child(27)"

// This allows for half a pixel of rounding.
fn fits(inner: BoundingBox, outer: BoundingBox) -> Bool { is_within(inner, grown(outer, 0.5)) }

// Names what's too small, cut off or covered, with the page scrolled to its top.
fn misfits(tab: BrowserTab, window: BoundingBox) -> List<Text> {
  page = BoundingBox { ..window, height: tab.bounding_box(css("main")).height }
  opening = tab.bounding_boxes(css(".title > *"))
  stages = tab.bounding_boxes(css(".stage"))
  staged = tab.bounding_boxes(css("{tabletop}, .tally span, .tally b, .reminder"))
  cards = tab.bounding_boxes(css(".skip, .placard, .finding, .sign"))
  checks: List<(Text, Bool)> = [
    ("opening", opening.all(box => fits(box, window))),
    (
      "table",
      tab.is_visible(css(tabletop))
        and tab.bounding_boxes(css(tabletop)).all(box => box.width >= 100.0),
    ),
    ("stage", are_apart(staged) and staged.all(box => stages.any(stage => fits(box, stage)))),
    ("tally", not tab.overflows_horizontally(css(".tally li"))),
    ("cards", are_apart(cards) and cards.all(box => fits(box, page))),
    ("figures", are_apart(tab.bounding_boxes(css(".played, .placard dd")))),
    ("width", not tab.overflows_horizontally(css("html, .placard > :not(svg), .account, .ruling"))),
  ]
  checks.filter(check => not check.1).map(check => check.0)
}

test "the opening, the table, the tally and the cards fit any window from 320 by 200 up" {
  set_time_limit(10m)
  tab = story_of(:front, 12).open()
  var faults = List<Text>()
  scroll_to_section(tab, "#opening", 0.0)
  for width in [320, 427, 624, 625, 1490] {
    for height in [200, 267, 321, 464, 465, 521] {
      found = misfits(tab, resized(tab, width, height))
      if not found.is_empty() { faults.push("{width}x{height}: {found.join(", ")}") }
    }
  }

  expect faults == []
}

test "the saved and cured endings fit the smallest window of each layout" {
  set_time_limit(10m)
  tab = each(story_of(:back, 4), story_of(:front, 4)).open()
  scroll_to_section(tab, "#opening", 0.0)
  for (width, height) in [(320, 200), (320, 465), (625, 200)] {
    expect misfits(tab, resized(tab, width, height)) == []
  }
}

fn can_watch(tab: BrowserTab, window: BoundingBox, selector: Str) -> Bool {
  if not tab.is_visible(css(selector)) { return false }
  is_on_top = not covering_stages(tab, window).is_empty()
  cards = tab.bounding_boxes(css(".placard"))
  tab.bounding_boxes(css(selector))
    .all(box => fits(box, window) and (is_on_top or not cards.any(card => card.overlaps(box))))
}

// Where a step's top is at each of `count` stops, as the step comes in below and goes out above.
fn stops(tab: BrowserTab, window: BoundingBox, step: Str, count: Int) -> List<F64> {
  distance = window.height + tab.bounding_box(css(step)).height
  List.filled_by(count, i => window.height - distance * (F64(i) + 0.5) / F64(count))
}

test "in a small window, a slam is never covered, and each line of its card comes into view" {
  set_time_limit(5m)
  (width, height) = each((320, 200), (427, 267), (320, 464), (320, 465), (625, 200))
  tab = open_tab("/")
  window = resized(tab, width, height)
  resting = tab.attribute(css(".top"), "transform")
  lines = css("{tile_24} :is(p, h3, dd)")
  words = tab.texts(lines)
  expect words[4..] == ["197 newtons", "6.3 cm", "0.1 cm"]

  var read = Set<Text>(), tilts = 0
  for top in stops(tab, window, tile_24, 12 + height / 25) {
    scroll_to_section(tab, tile_24, top)
    if tab.attribute(css(".top"), "transform") != resting {
      expect can_watch(tab, window, ".scene")
      tilts += tab.count(css("{tile_24}.current"))
    }

    covers = covering_stages(tab, window)
    for i, box in tab.bounding_boxes(lines) {
      if fits(box, window) and not covers.any(stage => stage.overlaps(box)) { read.add(words[i]) }
    }
  }

  expect tilts >= 3 and read == Set.of(words)
}

test "in a small window, the last tally and both views of Exhibit A can be seen whole" {
  set_time_limit(5m)
  (width, height) = each((320, 200), (427, 267))
  tab = open_tab("/")
  window = resized(tab, width, height)
  for (from_end, selector) in [
    (4, ".tally :is(span, b)"),
    (2, ".hop-label"),
    (1, ".leverage rect"),
  ] {
    step = ".steps > li:nth-last-child({from_end})"
    expect stops(tab, window, step, 8).any(top => {
      scroll_to_section(tab, step, top)
      can_watch(tab, window, selector) and can_watch(tab, window, ".scene")
    })

    expect tab.texts(css(".tally :is(span, b)")).join(" ")
      == "Doña Tata 12.8 cm Ramón 4.6 cm Yesenia 31.5 cm Don Fello 28.8 cm"
  }
}

// In so low a window, a test's long scroll can land some pixels off, though a real wheel's doesn't.
fn scroll_exactly(tab: BrowserTab, step: Str, top: F64) {
  for _ in 0..2 { scroll_to_section(tab, step, top) }
}

test "scrolling back undoes everything in the smallest window too" {
  set_time_limit(10m)
  tab = open_tab("/")
  window = resized(tab, 320, 200)
  var observer = Observer(tab)
  places = [tile_24, ".steps > li:nth-last-child(4)", ".steps > li:nth-last-child(2)"].flat_map(
    step => stops(tab, window, step, 5)[1..4].map(top => ("{step}", top.round()))
  )
  seen = places.map(((step, top)) => {
    scroll_exactly(tab, step, top)
    observer.snapshot(".replay")
  })

  scroll_to_section(tab, ".verdict", 0.0)
  for i, (step, top) in reverse places {
    scroll_exactly(tab, step, top)
    expect observer.snapshot(".replay").changes_since(seen[i]) == []
  }
}

test "on a phone, the card that's playing shows under the stage" {
  tab = open_tab("/")
  tab.resize(360, 700)
  card = tab.bounding_box(css(".steps > li:nth-child(27)"))
  tab.scroll_by(css("html"), 0.0, card.y + card.height / 2.0 - 560.0)
  wait(100ms)
  expect tab.texts(css(".current h3")) == ["Yesenia slaps down the 5‑4."]
  placard = tab.bounding_box(css(".current .placard"))
  expect not placard.overlaps(tab.bounding_box(css(".stage")))
    and placard.y + placard.height <= 700.0
  expect not tab.overflows_horizontally(css("html"))
}
