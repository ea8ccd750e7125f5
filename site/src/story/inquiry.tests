import ../answers { stories }

fn millimeters(napkin: Napkin?) -> List<Int> {
  Inquiry(napkin).shares.map(share => share.millimeters)
}

// These figures come from a separate model of the table.
test "the shares of blame, with no napkin and with each" {
  expect millimeters(none) == [128, 46, 315, 288]
  expect millimeters(Napkin(:front, 12)) == [180, 652, 131, 87]
  expect millimeters(Napkin(:right, 12)) == [113, 100, 333, 289]
  expect millimeters(Napkin(:back, 12)) == [146, 513, 115, 80]
  expect millimeters(Napkin(:left, 12)) == [113, 17, 197, 256]
  expect Inquiry(none).shares.map(share => share.percent) == [16, 6, 41, 37]
}

test "Ramón is always the loudest, and three verdicts of five clear him" {
  inquiries = stories.map(story => Inquiry(story.napkin))
  expect inquiries.all(inquiry => inquiry.loudest().player == :ramon)
  expect inquiries.map(inquiry => inquiry.culprit().player)
    == [:yesenia, :ramon, :yesenia, :ramon, :fello]
}

test "every story is the afternoon's game, as far as the spill" {
  inquiry = Inquiry(stories[each(0..stories.size)].napkin)
  expect inquiry.turns == afternoon.turns[..inquiry.turns.size]
  expect inquiry.turns[inquiry.turns.size - 1].slam == inquiry.last_hop().slam
  expect not inquiry.last_hop().to.is_on_table()
}

test "rounding never gives a shorter ride a larger percentage" {
  for inquiry in stories.map(story => Inquiry(story.napkin)) {
    percents = inquiry.ranking().map(share => share.percent)
    expect percents == percents.sorted().reversed()
  }
}
