// A test can't see where a line breaks, so this looks for a space in a figure where one could.
import test_tabs { css }
import ../testing/answers { stories, story_of }
import ../testing/helpers { tied }

with test_tabs

test "no figure on the page has a space that a line could break at" {
  set_time_limit(120s)
  lines = each(stories).open().screen().lines().map(line => "{line}")
  expect lines.any(line => line.contains(tied("After 25 hops and 77.7 cm")))
  expect lines.filter(line => tied(line) != line) == []
}

test "the relief's card and the scoreboard keep their figures whole" {
  set_time_limit(120s)
  tab = story_of(:right, 4).open()
  expect tab.has_text(css("#retrial .notice"), "the cup stops 1.6\u{a0}cm from the edge")
  expect tab.has_text(css("[data-square=right-4]"), "Closest call: 1.3\u{a0}cm, on tile\u{a0}24.")

  // Lettering breaks between drawings, so each of the four folds has to be just one.
  expect tab.count(css(".fold-heading svg")) == 4
}
