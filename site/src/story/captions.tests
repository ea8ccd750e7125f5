import ../physics/wobble { Fold, Leg, Napkin }

// The tiles whose remarks have these words.
fn remarked_on(leg: Leg, fold: Fold, words: Str) -> List<Int> {
  inquiry = Inquiry(Napkin(leg, fold))
  inquiry.hops
    .filter(hop => about_hop(inquiry, hop)?.contains(words) == true)
    .map(hop => hop.slam.number)
}

test "only the earliest longest hop earns a bow" {
  expect remarked_on(:front, 6, "bow") == [8]
  expect remarked_on(:back, 4, "bow") == [1]
}

test "a slam that doesn't move the cup gets no remark" {
  expect remarked_on(:front, 4, ".") == []
  expect remarked_on(:back, 4, ".") == [1, 17]
}
