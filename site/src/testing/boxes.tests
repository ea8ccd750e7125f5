// Questions about where things are in the window.
import test_tabs { BoundingBox, BrowserTab, css }

// A box leaves out the line or the mark that's drawn around it.
pub fn grown(box: BoundingBox, by: F64) -> BoundingBox {
  BoundingBox {
    x: box.x - by,
    y: box.y - by,
    width: box.width + 2.0 * by,
    height: box.height + 2.0 * by,
  }
}

pub fn is_within(inner: BoundingBox, outer: BoundingBox) -> Bool {
  0.0 <= inner.x - outer.x <= outer.width - inner.width
    and 0.0 <= inner.y - outer.y <= outer.height - inner.height
}

// Whether this box touches only one of those in the list, which is its own.
pub fn is_alone(box: BoundingBox, among: [BoundingBox]) -> Bool {
  among.count(other => other.overlaps(box)) == 1
}

pub fn are_apart(boxes: [BoundingBox]) -> Bool { boxes.all(box => is_alone(box, boxes)) }

// Resizes the window, and gives its box.
pub fn resized(tab: BrowserTab, width: Int, height: Int) -> BoundingBox {
  tab.resize(width, height)
  BoundingBox { x: 0.0, y: 0.0, width: F64(width), height: F64(height) }
}

// A stage that leaves part of the window free is drawn over the cards, which pass under it. In the
// other layouts, there are none of these.
pub fn covering_stages(tab: BrowserTab, window: BoundingBox) -> List<BoundingBox> {
  tab.bounding_boxes(css(".stage")).filter(stage => stage.height < window.height)
}
