import ../physics/wobble { Fold, Leg }
import ../testing/answers { main_stories, stories, story_of, total }

fn millimeters(napkin: Napkin?) -> List<Int> {
  Inquiry(napkin).shares.map(share => share.length.millimeters)
}

// These figures come from a separate model of the table.
test "the shares of blame, with no napkin and with each" {
  expect millimeters(none) == [128, 46, 315, 288]
  expect millimeters(Napkin(:front, 12)) == [180, 652, 131, 87]
  expect millimeters(Napkin(:right, 12)) == [113, 100, 333, 289]
  expect millimeters(Napkin(:back, 12)) == [146, 513, 115, 80]
  expect millimeters(Napkin(:left, 12)) == [113, 17, 197, 256]
  expect Inquiry(none).shares.map(share => share.percent) == [16, 6, 41, 37]
}

test "Ramón is always the loudest, and three of the five main stories clear him" {
  expect stories.all(story => Inquiry(story.napkin).loudest().player == :ramon)
  expect main_stories.map(story => Inquiry(story.napkin).largest_share().player)
    == [:yesenia, :ramon, :yesenia, :ramon, :fello]
}

test "every story is the afternoon's game, as far as any spill" {
  story = each(stories)
  inquiry = Inquiry(story.napkin)
  expect inquiry.turns == afternoon.turns[..inquiry.turns.size]
  expect inquiry.turns[inquiry.turns.size - 1].slam == inquiry.last_hop().slam
  expect inquiry.last_hop().to.is_on_table() == (story.fate != :spilled)
}

test "rounding never gives a shorter ride a larger percentage" {
  for inquiry in stories.map(story => Inquiry(story.napkin)) {
    percents = inquiry.ranking().map(share => share.percent)
    expect percents == percents.sorted().reversed()
  }
}

test "each story's trail, shares and ending are as in the separate model" {
  story = each(stories)
  inquiry = Inquiry(story.napkin)
  expect inquiry.hops.map(hop => (hop.to.x, hop.to.y)) == story.landings
  expect inquiry.ranking().map(share => (share.player, share.percent)) == story.blame
  expect millimeters(story.napkin).sum() == total(story.rows())
  match inquiry.ending() {
    :spilled(culprit) => expect story.fate == :spilled and culprit.player == story.blame[0].0
    :saved(_) => expect story.fate == :saved
    :cured => expect story.fate == :cured
  }
}

test "one napkin cures the table, and seven save the coffee" {
  expect stories.filter(story => story.fate == :cured) == [story_of(:front, 4)]
  expect stories.count(story => story.fate == :saved) == 7
  expect millimeters(Napkin(:front, 4)) == [0, 0, 0, 0]
  expect millimeters(Napkin(:back, 4)) == [3, 38, 19, 6]
  expect millimeters(Napkin(:right, 4)) == [125, 62, 324, 291]
}

// The tile, and how many millimeters from the edge it leaves the cup.
fn closest_call(leg: Leg, fold: Fold) -> (Int, Int)? {
  :saved(hop) = Inquiry(Napkin(leg, fold)).ending() else return none
  (hop.slam.number, hop.to.margin())
}

// With 4 mm under the back leg, tile 25 ties with tile 24.
test closest_call {
  :front, 2 => (25, 100)
  :front, 6 => (22, 239)
  :right, 2 => (25, 10)
  :right, 4 => (24, 13)
  :right, 6 => none
  :back, 2  => (25, 69)
  :back, 4  => (24, 305)
  :back, 6  => (24, 175)
}
