// Reads back which of the table's legs are drawn on the ground.
import test_tabs
import ./answers { stories }

with test_tabs

test "with the back leg wedged, the table stands on its short leg" {
  story = stories[3]
  bone = story.open().attribute(story.part(".scene [stroke-width='22'][stroke='var(--red)']"), "d")

  // The floor is at 362.9, and a foot that's on it ends 8 above that.
  expect bone?.split(' ').list().last() == "354.9"
}
