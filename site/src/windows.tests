import test_tabs { css, open_tab }

with test_tabs

test "a reader who zooms in still has the table, the tally and the opening's cue" {
  (width, height) = each((427, 267), (320, 200))
  tab = open_tab("/")
  tab.resize(width, height)
  expect tab.bounding_box(css(".top > rect:first-child")).width >= 100.0
  expect not tab.overflows_horizontally(css(".tally li"))
  cue = tab.bounding_box(css(".cue"))
  expect cue.y + cue.height <= F64(height)
}
