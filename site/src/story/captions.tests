import ../physics/wobble { Fold, Leg, Napkin }
import ../testing/helpers { tied }

// The tiles whose remarks have these words.
fn remarked_on(leg: Leg, fold: Fold, words: Str) -> List<Int> {
  inquiry = Inquiry(Napkin(leg, fold))
  inquiry.hops
    .filter(hop => about_hop(inquiry, hop)?.contains(words) == true)
    .map(hop => hop.slam.number)
}

test "only the earliest longest hop earns a bow" {
  expect remarked_on(:front, 6, "bow") == [8]
  expect remarked_on(:back, 4, "bow") == [1]
}

test "a slam that doesn't move the cup gets no remark" {
  expect remarked_on(:front, 4, ".") == []
  expect remarked_on(:back, 4, ".") == [1, 17]
}

test "the relief counts only the slams that moved the cup, and says where it ends up" {
  expect relief(Inquiry(Napkin(:back, 4)))
    .starts_with(tied("After 21 hops and 6.6 cm, the cup stops 30.5 cm"))
  expect relief(Inquiry(Napkin(:front, 6)))
    .starts_with(tied("After 25 hops and 76.7 cm, the cup stops 25.5 cm"))
}

test "a table with no wobble has no seesaw, and is said to lean only if it does" {
  (leaning, level) = (Table { napkin: Napkin(:back, 4) }, Table { napkin: Napkin(:front, 4) })
  expect posture(leaning) == "doesn’t wobble, but leans toward its front leg"
  expect posture(level) == "doesn’t wobble at all, and hardly knows itself"
  expect stance(leaning).contains("leans toward its front leg")
  expect stance(Table { napkin: Napkin(:front, 6) }).contains("seesaw on its front and back legs")
}
