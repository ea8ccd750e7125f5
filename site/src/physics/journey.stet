// The cup's walk across the table.
import ../dominoes/afternoon { Slam }
import ./plane { Point, half_table }
import ./wobble { Table }

pub const cup_start = Point(47, 29)
pub const cup_radius = 36

// What one slam does to the cup, which may be nothing.
pub data Hop { slam: Slam, from: Point, to: Point, length: Size }

// Only these are drawn or counted as hops.
pub fn trail(hops: [Hop]) -> List<Hop> {
  claim every hop in result { hop.length > 0 }
  claim result.sum(hop => hop.length) == hops.sum(hop => hop.length)

  hops.filter(hop => hop.length > 0)
}

// The cup falls as soon as its middle is past the edge.
pub fn walk(table: Table, slams: [Slam]) -> List<Hop> {
  // Each slam makes one hop, in order, and a hop is just what its slam does to that table.
  claim result.size <= slams.size
  claim every i, hop in result { hop.slam == slams[i] }
  claim every hop in result {
    hop.to == hop.from.plus(table.shove(hop.slam.player, hop.slam.force))
  }

  // The trail has no gaps, so the cup never moves unless someone is charged for it.
  claim every i, hop in result {
    hop.from == (if i == 0 { cup_start } else { result[i - 1].to })
  }

  claim every hop in result { hop.length == hop.to.minus(hop.from).length() }
  claim every hop in result { (hop.length == 0) == (hop.to == hop.from) }

  // Nobody is charged for a slam after the fall, and only a fall ends the walk early.
  claim every hop in result { hop.from.is_on_table() }
  claim result.size == slams.size or (result.last() is some(hop) and not hop.to.is_on_table())

  var hops = List<Hop>(), cup = cup_start
  for slam in slams {
    to = cup.plus(table.shove(slam.player, slam.force))
    hops.push(Hop { slam, from: cup, to, length: to.minus(cup).length() })
    if not to.is_on_table() { break }
    cup = to
  }

  hops
}

pub table Victim | label: Str {
  hat            | "Don Fello’s Sunday hat"
  shoes          | "Don Fello’s two-tone shoes"
  dish           | "the dog’s water dish"
  sneakers       | "Yesenia’s white sneakers"
  speaker        | "the bachata speaker"
  sidewalk       | "the sidewalk"
}

// What's under the place where the cup leaves the table.
pub fn victim_under(place: Point) -> Victim {
  require not place.is_on_table()

  if place.x > half_table and place.x > place.y {
    if place.y > 250 { return :hat }
    if place.y >= -250 { return :shoes }
  } else if place.y > half_table {
    if place.x > 250 { return :dish }
    return if place.x >= -250 { :sneakers } else { :speaker }
  }

  :sidewalk
}
