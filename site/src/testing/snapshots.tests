// Records how a part of the page looks, so that a test can come back and compare.
import test_tabs { BoundingBox, BrowserTab, css }

// The attributes that can change an element's color or opacity, by themselves or by a style sheet.
const paint_attributes: List<Text> = [
  "class", "style", "fill", "stroke", "color", "opacity", "fill-opacity", "stroke-opacity",
]

// How many elements have some paint, and how many others are inside those or later in their groups.
// The second count nearly always changes if the paint moves to another element.
pub data Spread { painted: Int, beyond: Int }

// `paint` is keyed by selectors such as [opacity='0.5'].
pub data Snapshot { shapes: List<BoundingBox>, words: List<Text>, paint: Map<Text, Spread> }

// A stage has over a thousand shapes, which are too many to ask one by one. So this learns the few
// values that each attribute takes, and then counts the shapes that have each.
pub type Observer { tab: BrowserTab, known: Map<Text, List<Text>> = Map() }

pub fn Observer.new(tab: BrowserTab) -> Observer { Observer { tab } }

pub fn Observer.snapshot(edit self, region: Str) -> Snapshot {
  everything = ":is({region}, {region} *)"
  var paint = Map<Text, Spread>()
  for name in paint_attributes {
    edit selectors = @known.get_or_insert(name, [])
    while first_value(@tab, "{everything}[{name}]:not(:is({selectors.join(", ")}))", name)
        is some(value) {
      selectors.push("[{name}='{value}']")
    }

    for selector in selectors {
      if spread_of(@tab, "{everything}{selector}") is some(spread) { paint[selector] = spread }
    }
  }

  Snapshot { shapes: @tab.bounding_boxes(css(everything)), words: @tab.texts(css(region)), paint }
}

fn spread_of(tab: BrowserTab, selector: Str) -> Spread? {
  painted = tab.count(css(selector))
  if painted == 0 { return none }
  Spread { painted, beyond: tab.count(css("{selector} *, {selector} ~ *")) }
}

// `attribute` needs a single match. The first is the one that's neither inside another nor after
// one.
fn first_value(tab: BrowserTab, selector: Str, name: Str) -> Text? {
  if tab.count(css(selector)) == 0 { return none }
  later = ":is({selector}, :has({selector})) ~ *"
  tab.attribute(css("{selector}:not({selector} *, {later}, {later} *)"), name)
}

// Names what differs, since two whole snapshots are too long to read in a failure.
pub fn Snapshot.changes_since(self, earlier: Snapshot) -> List<Text> {
  var changes = (
    earlier.paint.keys() + @paint.keys().filter(key => not earlier.paint.has(key))
  ).filter(selector => @paint.get(selector) != earlier.paint.get(selector))
  if @shapes != earlier.shapes { changes.push("shapes") }
  if @words != earlier.words { changes.push("words") }
  changes
}
