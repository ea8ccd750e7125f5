// Reads back every card of the replay, word for word.
import test_tabs { css, open_tab }
import ../physics/wobble { Fold, Leg }
import ../testing/answers { Story, cm, first_story, stories, story_of, total }
import ../testing/helpers { drawn_tile, scroll_to_step }

with test_tabs

const commentary = """
  Ramón thunders down the 6‑6. The double six always opens.
  Yesenia slaps down the 6‑5. The 6‑5 leaves a 5 and a 6 open. The 6‑3 would have ended 36 points worse.
  Don Fello raps down the 5‑1. The 5‑1 leaves a 1 and a 6 open. The 5‑2 would have ended 10 points worse.
  Doña Tata sets down the 6‑1. The 6‑1 leaves a 6 at both ends. The 6‑4 would have ended 104 points worse.
  Ramón thunders down the 6‑0. The line wants a 6, and no other tile will do.
  Yesenia slaps down the 0‑0. The 0‑0 leaves a blank and a 6 open. The 6‑3 would have ended 46 points worse.
  Don Fello raps down the 2‑0. There were 2 choices, and nothing between them.
  Doña Tata raps down the 2‑2. The 2‑2 leaves a 2 and a 6 open. The 6‑4 would have ended 102 points worse.
  Ramón thunders down the 3‑2. The line wants a 6 or a 2, and no other tile will do.
  Yesenia slaps down the 4‑3. The 4‑3 leaves a 4 and a 6 open. The 6‑3 on the 6 would have ended 70 points worse.
  Don Fello raps down the 4‑1. The line wants a 6 or a 4, and no other tile will do.
  Doña Tata sets down the 6‑4. The 6‑4 leaves a 1 and a 4 open. The 6‑2 would have ended 86 points worse.
  Ramón thunders down the 4‑0. The 4‑0 leaves a blank and a 1 open. The 3‑1 would have ended 13 points worse.
  Yesenia slaps down the 1‑1. The line wants a blank or a 1, and no other tile will do.
  Don Fello raps down the 2‑1. The 2‑1 leaves a blank and a 2 open. The 1‑0 on the blank would have ended 16 points worse.
  Doña Tata sets down the 3‑0. The 3‑0 leaves a 2 and a 3 open. The 6‑2 would have ended 16 points worse.
  Ramón thunders down the 3‑1. That leaves Yesenia with nothing to play.
  Yesenia knocks. The line wants a 1 or a 2, and there’s none in that hand. The cup gets a rest.
  Don Fello raps down the 5‑2. The 5‑2 leaves a 1 and a 5 open. The 1‑0 would have ended 1 point worse.
  Doña Tata raps down the 5‑3. That leaves Ramón with nothing to play.
  Ramón knocks. The line wants a 1 or a 3, and there’s none in that hand. The cup gets a rest.
  Yesenia slaps down the 6‑3. The line wants a 1 or a 3, and no other tile will do.
  Don Fello raps down the 1‑0. The line wants a 1 or a 6, and no other tile will do.
  Doña Tata sets down the 6‑2. The line wants a blank or a 6, and no other tile will do.
  Ramón thunders down the 5‑0. The line wants a blank or a 2, and no other tile will do.
  Yesenia slaps down the 5‑4. That leaves Don Fello with nothing to play.
  Don Fello knocks. The line wants a 4 or a 2, and there’s none in that hand. The cup gets a rest.
  Doña Tata eases in the 4‑2. It fits both ends: ¡capicúa! Doña Tata and Yesenia win 24 points.
  """

test "the cards tell the same game in every story, and stop at the spill" {
  (story, turns, passes) = each(
    (first_story, 28, 3),
    (story_of(:front, 12), 17, 0),
    (story_of(:right, 12), 26, 2),
    (story_of(:back, 12), 13, 0),
    (story_of(:left, 12), 20, 1),
    (story_of(:front, 4), 28, 3),
  )
  tab = story.open()
  (headlines, reasons) = (tab.texts(story.part(".turn h3")), tab.texts(story.part(".turn .words")))
  expect headlines.size == turns
  for i, line in commentary.lines()[..turns] { expect "{headlines[i]} {reasons[i]}" == line }

  expect tab.count(story.part(".turn .kicker"), showing: "Pass") == passes
  expect tab.count(story.part(".turn dl")) == turns - passes
}

test "each tile's card has its own story's figures" {
  story = each(stories)
  (tab, rows) = (story.open(), story.rows())
  expect tab.texts(story.part(".turn:has(dl) .kicker")) == rows.map(row => "Tile {row.number}")
  expect tab.texts(story.part(".turn dl")) == rows.map(row => {
    margin = if row.margin < 0 { "Over it" } else { cm(row.margin) }
    verb = if row.to == row.from { "moves" } else { "hops" }
    "Slam {row.force} newtons Cup {verb} {cm(row.length)} To the edge {margin}"
  })

  for row in rows {
    card = "#{story.id()} .by-{row.player.name}:nth-child({row.number} of .turn:has(dl))"
    expect drawn_tile(tab, card) == row.tile
  }
}

const unmoved = "The dog leaves the ground. The cup hardly stirs."
const longest = "No hop all day beats this one. The table takes a bow."
const overhanging = "The cup is now looking over the edge."
const fallen = "The cup has run out of table."

// With 6 or 12 mm under the right leg, the longest hop is the one that falls. With 12 mm under the
// back leg, the cup comes to just its own radius from the edge, and so never looks over.
table retrial_remarks(leg: Leg, fold: Fold) -> List<(Int, Text)> {
  :front | 2  => [(1, unmoved), (3, longest), (17, unmoved)]
  :front | 4  => []
  :front | 6  => [(8, longest)]
  :front | 12 => [(1, longest), (15, overhanging), (17, fallen)]
  :right | 2  => [(1, unmoved), (17, unmoved), (21, overhanging), (24, longest)]
  :right | 4  => [(1, unmoved), (17, unmoved), (21, overhanging), (24, longest)]
  :right | 6  => [(17, unmoved), (21, overhanging), (24, fallen)]
  :right | 12 => [(21, overhanging), (24, fallen)]
  :back  | 2  => [(1, unmoved), (3, longest), (17, unmoved)]
  :back  | 4  => [(1, longest), (17, unmoved)]
  :back  | 6  => [(8, longest)]
  :back  | 12 => [(1, longest), (13, fallen)]
  :left  | 2  => [(1, unmoved), (14, longest), (17, unmoved), (21, fallen)]
  :left  | 4  => [(1, unmoved), (14, longest), (17, unmoved), (20, overhanging), (21, fallen)]
  :left  | 6  => [(1, unmoved), (14, longest), (17, unmoved), (19, overhanging), (21, fallen)]
  :left  | 12 => [(1, unmoved), (14, longest), (17, unmoved), (18, overhanging), (19, fallen)]
}

// The tiles that have a remark, and what it is.
fn remarks(story: Story) -> List<(Int, Text)> {
  if story.napkin is some(napkin) { return retrial_remarks(napkin.leg, napkin.fold) }
  [(1, unmoved), (17, unmoved), (21, overhanging), (24, longest), (25, fallen)]
}

test "a remark is only made of a hop that it's true of" {
  story = each(stories)
  expect story.open().texts(story.part(".turn:has(em) :is(.kicker, em)")).join(" ")
    == remarks(story).map(((number, remark)) => "Tile {number} {remark}").join(" ")
}

test "a napkin's story begins by saying where it is, and how much the table now wobbles" {
  // The front and back legs are 4 mm short between them, so 12 mm leaves them 8 over, or 16 under.
  (wedged, fold, wobble) = each(
    (Leg.front, 12, 8),
    (Leg.right, 12, 16),
    (Leg.back, 12, 8),
    (Leg.left, 12, 16),
    (Leg.right, 4, 8),
    (Leg.front, 6, 2),
  )
  (tab, leg) = (story_of(wedged, fold).open(), wedged.name)
  expect tab.texts(css(".notice:first-child .words")) == [
    "Its front leg is 4 mm short, and it has never apologized. Someone has left a coffee on it to go cold.",
    "With {fold} mm of napkin under its {leg} leg, the table wobbles by {wobble} mm and feels wonderful. Same deal, same slams.",
  ]
  expect tab.texts(css(".reminder")) == ["{fold} mm under the {leg} leg"]
}

test "the last four cards describe their own story's accident" {
  crosswise = ("left and right", "Ramón", "Don Fello")
  lengthwise = ("front and back", "Don Fello", "Doña Tata")
  (story, damage, record, (legs, closest, farthest)) = each(
    (
      first_story,
      "Don Fello’s Sunday hat, just as the game ends",
      "Yesenia’s 5‑4, at 6.3",
      crosswise,
    ),
    (
      story_of(:front, 12),
      "the bachata speaker, with 8 tiles still to play",
      "Ramón’s 6‑6, at 13.6",
      lengthwise,
    ),
    (
      story_of(:right, 12),
      "the dog’s water dish, with 1 tile still to play",
      "Yesenia’s 5‑4, at 6.9",
      crosswise,
    ),
    (
      story_of(:back, 12),
      "Yesenia’s white sneakers, with 12 tiles still to play",
      "Ramón’s 6‑6, at 13.5",
      lengthwise,
    ),
    (
      story_of(:left, 12),
      "Don Fello’s two-tone shoes, with 6 tiles still to play",
      "Yesenia’s 1‑1, at 5.6",
      crosswise,
    ),
    (
      story_of(:left, 2),
      "Don Fello’s Sunday hat, with 4 tiles still to play",
      "Yesenia’s 1‑1, at 5.7",
      crosswise,
    ),
    (
      story_of(:right, 6),
      "the dog’s water dish, with 1 tile still to play",
      "Yesenia’s 5‑4, at 6.7",
      crosswise,
    ),
  )
  rows = story.rows()
  expect story.open().texts(story.part(".turn ~ .notice .words")) == [
    "After {rows.size} hops and {cm(total(rows))}, the cup steps off. The table looks the other way.",
    "It lands on {damage}. Everyone has a theory.",
    "The cup kept its own record. Each stroke is one hop, in the color of whoever slammed. None is longer than {record} cm.",
    "The table is a seesaw on its {legs} legs. {closest} slams closest to that line, where force is wasted. {farthest} slams farthest out.",
  ]
}

test "the card that's picked out is the one whose turn is playing" {
  tab = open_tab("/")
  scroll_to_step(tab, "original", 2.5)
  expect tab.texts(css(".current h3")) == ["Yesenia slaps down the 6‑5."]
  expect tab.texts(css(".current dd")) == ["143 newtons", "4.8 cm", "31.6 cm"]
}
