import test_tabs { BrowserTab, css, wait }
import ../paint/spot { Spot }
import ../physics/wobble { Leg }

// Uses the first workbench, by keyboard.
pub fn wedge(tab: BrowserTab, leg: Leg, fold: Int) {
  tab.press_in(css("#original + .repair [value='{fold}']"), "space")
  tab.press_in(css("#original + .repair .at-{leg.name}"), "enter")
}

// Scrolls a replay to a number of steps from its start, where the cards don't take turns with it.
pub fn scroll_to_step(tab: BrowserTab, id: Str, step: F64, reading_line: F64 = 400.0) {
  first = tab.bounding_box(css("#{id} .steps > li:first-child"))
  tab.scroll_by(css("html"), 0.0, (first.y + step * first.height - reading_line).round())
  wait(100ms)
}

// Presses a key, and lets the page follow any scroll.
pub fn press(tab: BrowserTab, key: Str) {
  tab.press(key)
  wait(100ms)
}

// Whether an attribute is this number, apart from rounding in its last digits.
pub fn measures(tab: BrowserTab, target: Str, name: Str, expected: F64) -> Bool {
  tab.attribute(target, name)?.to_float() is some(found) and (found - expected).abs() < 0.001
}

// Each pip is one closed stroke in the path for its half.
pub fn pips(tab: BrowserTab, tile: Str) -> List<Int?> {
  ["{tile} .pips:not(:last-child)", "{tile} .pips:last-child"].map(
    half => tab.attribute(css(half), "d").map(path => path.bytes.count(byte => byte == 'z'))
  )
}

// A drawn tile's pips, as a caption would name them.
pub fn drawn_tile(tab: BrowserTab, tile: Str) -> Text? {
  halves = pips(tab, tile)
  "{try halves[0]}‑{try halves[1]}"
}

// Scrolls until a section's top is this far down the window.
pub fn scroll_to_section(tab: BrowserTab, section: Str, top: F64) {
  tab.scroll_by(css("html"), 0.0, (tab.bounding_box(css(section)).y - top).round())
  wait(100ms)
}

// The numbers in a path or a transform.
pub fn numbers_in(tab: BrowserTab, target: Str, name: Str) -> List<F64> {
  written = tab.attribute(target, name) else panic("the element has that attribute")
  spaced = written.bytes.map(byte => if byte is '0'..='9' | '.' | '-' { byte } else { ' ' })
  spaced.utf8_lossy().split(' ').list().filter_map(word => word.to_float())
}

// In millimeters, seen from above. A tile is 72 by 36, with corners of radius 6, and the cup's
// radius is 36.
pub fn gap_to_cup(middle: Spot, along: Spot, cup: Spot) -> F64 {
  apart = cup.minus(middle)
  (lengthwise, crosswise) = if along.x == 0.0 { (apart.y, apart.x) } else { (apart.x, apart.y) }
  max(lengthwise.abs() - 30.0, 0.0).hypot(max(crosswise.abs() - 12.0, 0.0)) - 6.0 - 36.0
}

const units: List<Text> = ["cm", "mm", "in", "newton", "point", "hop", "tile"]

fn is_figure(first: Str, second: Str) -> Bool {
  if first.is_empty() or second.is_empty() { return false }
  if second[0].is_digit() { return first.lower_ascii().ends_with("tile") }
  first[first.size - 1].is_digit() and units.any(unit => second.starts_with(unit))
}

// The same words with a no-break space in each figure, as the page has them. `texts` turns those
// back into plain spaces, but a tab's other questions don't.
pub fn tied(plain: Str) -> Text {
  words = plain.split(' ').list()
  var joined: Text = words[0]
  for i in 1..words.size {
    joined.add(if is_figure(words[i - 1], words[i]) { "\u{a0}" } else { " " })
    joined.add(words[i])
  }

  joined
}

expect tied("Tile 4, the 6‑1: 1.6 cm") == "Tile\u{a0}4, the 6‑1: 1.6\u{a0}cm"
