import ../physics/wobble { Leg, Napkin }
import ../testing/answers { stories }

fn every_tenth_tick(inquiry: Inquiry) -> List<Playhead> {
  List.filled_by(script.step_count(inquiry) * 100, i => Playhead { ticks: i * 10 })
}

test "a table with no wobble never tips" {
  inquiry = Inquiry(Napkin(each(Leg.front, Leg.back), 4))
  for now in every_tenth_tick(inquiry) {
    expect rocking_table(inquiry, now) == table_at_rest(inquiry.table)
  }
}

test "a cured table's cup never lifts, leans or sloshes" {
  inquiry = Inquiry(Napkin(:front, 4))
  for now in every_tenth_tick(inquiry) {
    expect cup(inquiry, now) == CupPose { place: Camera {}.see(cup_start) }
  }
}

test "after the last tile the dog is awake, and only a spilled cup goes anywhere" {
  story = each(stories)
  inquiry = Inquiry(story.napkin)
  (x, y) = story.landings[story.landings.size - 1]
  standing = CupPose { place: table_at_rest(inquiry.table).see(Point(x, y)) }
  afterward = every_tenth_tick(inquiry).filter(now => now.step() > inquiry.turns.size)
  expect afterward.all(now => fright(inquiry, now) > 0.0)
  expect afterward.any(now => cup(inquiry, now) != standing) == (story.fate == :spilled)
}
