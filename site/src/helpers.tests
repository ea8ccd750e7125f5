import test_tabs { BrowserTab, css, wait }

// Scrolls a replay to a number of steps from its start, in a window of the usual size.
pub fn scroll_to_step(tab: BrowserTab, id: Str, step: F64) {
  first = tab.bounding_box(css("#{id} .steps > li:first-child"))
  tab.scroll_by(css("html"), 0.0, (first.y + step * first.height - 400.0).round())
  wait(100ms)
}

// Whether an attribute is this number, apart from rounding in its last digits.
pub fn measures(tab: BrowserTab, target: Str, name: Str, expected: F64) -> Bool {
  tab.attribute(target, name)?.to_float() is some(found) and (found - expected).abs() < 0.001
}

// Each pip is one closed stroke in the path for its half.
pub fn pips(tab: BrowserTab, tile: Str) -> List<Int?> {
  ["{tile} .pips:not(:last-child)", "{tile} .pips:last-child"].map(
    half => tab.attribute(css(half), "d").map(path => path.bytes.count(byte => byte == 'z'))
  )
}

// A drawn tile's pips, as a caption would name them.
pub fn drawn_tile(tab: BrowserTab, tile: Str) -> Text? {
  halves = pips(tab, tile)
  "{try halves[0]}‑{try halves[1]}"
}

// Scrolls until a section's top is this far down the window.
pub fn scroll_to_section(tab: BrowserTab, section: Str, top: F64) {
  tab.scroll_by(css("html"), 0.0, (tab.bounding_box(css(section)).y - top).round())
  wait(100ms)
}
