import ../dominoes/afternoon { slams }
import ./wobble { Leg, Napkin }

test "the first two hops are as worked out by hand" {
  hops = walk(Table { napkin: none }, slams)

  // Ramón is 14 mm from the hinge, so 366 N dips the top 0.56 mm. That's (-7, 6), and (2, 2)
  // downhill.
  expect hops[0].to == Point(42, 37) and hops[0].length == 9

  // Yesenia is 190 mm from it, so 143 N dips it 3.01 mm. That's (8, 46), and (1, 1) downhill.
  expect hops[1].to == Point(51, 84) and hops[1].length == 48
}

fn accident(napkin: Napkin?) -> (Int, Victim) {
  hops = walk(Table { napkin }, slams)
  (hops.size, victim_under(hops[hops.size - 1].to))
}

test "the game's last tile spills the cup, and each 12 mm napkin makes a different accident" {
  expect accident(none) == (25, :hat)
  expect Leg.all.map(leg => accident(Napkin(leg, 12)))
    == [(17, :speaker), (24, :dish), (13, :sneakers), (19, :shoes)]
}

expect victim_under(Point(0, -401)) == :sidewalk
expect victim_under(Point(401, -300)) == :sidewalk
expect walk(Table { napkin: none }, []).is_empty()
