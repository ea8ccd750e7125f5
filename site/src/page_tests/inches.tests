// Reads back Don Fello's inches, and checks that they're nowhere else.
import test_tabs { BrowserTab, css }
import ../testing/answers { Story, first_story, inches, journeys, story_of, total }
import ../testing/boxes { grown, is_alone }
import ../testing/helpers { tied, wedge }

with test_tabs

const courtesy = "Inches courtesy of Don Fello’s tape."
const inch = "\u{a0}in"

// A sign has six of these: its five painted figures, and its name.
const marked_in_inches = ":is([data-words*='{inch}'], [data-tip*='{inch}'], [aria-label*='{inch}'])"

fn painted_inches(tab: BrowserTab, owner: Str) -> Text? {
  tab.attribute(css("{owner} .inches [data-words]"), "data-words")
}

// Doña Tata's, Ramón's, Yesenia's and Don Fello's, and then the whole journey's.
fn expect_sign(tab: BrowserTab, id: Str, figures: [Str]) {
  for i, owner in [".by-tata", ".by-ramon", ".by-yesenia", ".by-fello", ".whole"] {
    expect painted_inches(tab, "#{id} {owner}") == tied("{figures[i]} in")
  }
}

const worked_by_hand: List<(Story, List<Text>)> = [
  (first_story, ["5.1", "1.8", "12.4", "11.3", "30.6"]),
  (story_of(:right, 2), ["5.0", "2.2", "12.6", "11.4", "31.2"]),
  (story_of(:left, 2), ["4.2", "1.2", "9.7", "11.6", "26.7"]),
  (story_of(:right, 4), ["4.9", "2.4", "12.8", "11.5", "31.6"]),
  (story_of(:back, 4), ["0.1", "1.5", "0.8", "0.2", "2.6"]),
  (story_of(:left, 4), ["4.2", "1.0", "9.7", "11.6", "26.5"]),
  (story_of(:front, 6), ["10.0", "7.8", "7.0", "5.4", "30.2"]),
  (story_of(:front, 12), ["7.1", "25.7", "5.1", "3.4", "41.3"]),
  (story_of(:right, 12), ["4.5", "3.9", "13.1", "11.4", "32.9"]),
  (story_of(:back, 12), ["5.7", "20.2", "4.5", "3.2", "33.6"]),
]

test "Exhibit C gives the inches that were worked out by hand" {
  set_time_limit(120s)
  (story, figures) = each(worked_by_hand)
  expect_sign(story.open(), story.id(), figures)
}

// The figures on the sign in one unit, with their points left out.
fn amount(tab: BrowserTab, owner: Str, unit: Str) -> Int {
  written =
    tab.attribute(css("{owner} .{unit} [data-words]"), "data-words") else panic("it's painted")
  written.cut_text("\u{a0}").0.replace(".", "").to_int() else panic("it's a number")
}

test "a reader who adds up the sign's four prices gets the whole journey, in either unit" {
  set_time_limit(120s)
  story = each(journeys)
  tab = story.open()
  for unit in ["centimeters", "inches"] {
    prices = story.blame.map(((player, _)) => amount(tab, "#{story.id()} .by-{player.name}", unit))
    expect prices.sum() == amount(tab, "#{story.id()} .whole", unit)
    expect prices == prices.sorted().reversed()
  }
}

test "a screen reader hears the inches, and moving the napkin leaves none of them behind" {
  set_time_limit(120s)
  (tab, sign) = (story_of(:left, 12).open(), css("#retrial .exhibit-c .chart > svg"))
  expect tab.name_of(sign).ends_with(tied("Ramón 1.7 cm (0.7 in), whole journey 58.3 cm (23.0 in)"))

  wedge(tab, :front, 2)
  expect tab.name_of(sign).ends_with(tied("Ramón 4.2 cm (1.7 in), whole journey 56.6 cm (22.3 in)"))
  expect_sign(tab, "retrial", ["5.0", "1.7", "7.1", "8.5", "22.3"])
  expect tab.count(css("#retrial {marked_in_inches}")) == 6
}

test "on a phone, each distance's inches are just under its centimeters, large and in the clear" {
  set_time_limit(120s)
  story = each(journeys)
  (tab, rows) = (story.open(), story.rows())
  tab.resize(390, 800)
  for fare in story.fares() {
    expect painted_inches(tab, "#{story.id()} .by-{fare.player.name}") == tied(fare.inches)
  }

  expect painted_inches(tab, "#{story.id()} .whole") == tied(inches(total(rows)))
  expect tab.has_text(story.part(".exhibit-c .footnote"), courtesy)

  // The verdict quotes the sign.
  for owner in [".by-{story.blame[0].0.name}", ".whole"] {
    figure = painted_inches(tab, "#{story.id()} {owner}") else panic("it's on the sign")
    expect tab.has_text(story.part(".sentence"), "({figure})")
  }

  chart = tab.bounding_box(story.part(".exhibit-c .chart > svg"))
  above = tab.bounding_boxes(story.part(".centimeters"))
  marks = tab.bounding_boxes(story.part(".exhibit-c .chart :is([data-words], rect, text, .inked)"))
  for i, box in tab.bounding_boxes(story.part(".inches")) {
    // The sign's tilt adds up to a pixel to a box's height.
    expect box.height >= 11.0
    expect 0.0 < box.y - above[i].y - above[i].height < 8.0
    expect above[i].x < box.x < above[i].x + above[i].width - box.width

    // A box leaves out the width of the brush, which takes up to 3.5 pixels of a gap on a phone.
    brushed = grown(box, 3.5)
    expect is_alone(brushed, marks)
    expect brushed.y + brushed.height < chart.y + chart.height
  }
}

test "a verdict's sentence has inches in brackets, and no other words or tips have any" {
  set_time_limit(120s)
  (story, sentence) = each(
    (
      story_of(:left, 2),
      "Don Fello moved the cup 29.4 cm (11.6 in) of its 67.7 cm (26.7 in), and accepts with good grace the duty of buying the next pot.",
    ),
    (
      story_of(:right, 4),
      "Yesenia moved the cup farthest, 32.4 cm (12.8 in) of its 80.2 cm (31.6 in), or 40%, and owes nobody a pot.",
    ),
    (
      story_of(:front, 6),
      "Doña Tata moved the cup farthest, 25.3 cm (10.0 in) of its 76.7 cm (30.2 in), or 33%, and owes nobody a pot.",
    ),
  )
  tab = story.open()
  tab.press_in(story.part(".ledger summary"), "enter")
  expect tab.texts(story.part(".sentence")) == [sentence]
  others = ".replay, .account, .stamped, .ledger, .repair, .scoreboard"
  expect not tab.has_text(css(others), inch) and tab.has_text(css(".sentence"), inch)
  expect tab.count(story.part(marked_in_inches)) == 6
  expect tab.count(story.part(".exhibit-c {marked_in_inches}:not([data-tip])")) == 6
}

test "the cured story has no inches, and no word of the tape" {
  set_time_limit(120s)
  story = story_of(:front, 4)
  tab = story.open()
  for words in [inch, "Inches", "tape"] {
    expect tab.has_text(css("#original"), words) and not tab.has_text(css("#retrial"), words)
  }

  expect tab.count(story.part(":is(.exhibit-c, {marked_in_inches})")) == 0
  expect tab.has_text(story.part(".sentence"), tied("moved the cup 0.0 cm. It was"))
}
