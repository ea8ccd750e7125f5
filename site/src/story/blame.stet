// Divides the cup's journey among the four players.
import ../dominoes/players { Player }
import ../physics/journey { Hop }

pub data Share { key player: Player, millimeters: Int, percent: Int }

pub fn distance(hops: [Hop]) -> Int { hops.sum(hop => hop.length) }

pub fn distance_by(hops: [Hop], player: Player) -> Int {
  hops.sum(hop => if hop.slam.player == player { hop.length } else { 0 })
}

proof fn every_hop_has_one_owner(hops: [Hop]) {
  claim distance(hops)
    == distance_by(hops, :tata)
      + distance_by(hops, :ramon)
      + distance_by(hops, :yesenia)
      + distance_by(hops, :fello)

  if hops.size > 0 { every_hop_has_one_owner(hops[..hops.size - 1]) }
}

pub fn shares(hops: [Hop]) -> List<Share> {
  require distance(hops) > 0

  // Each player is charged for their own hops and for nobody else's.
  claim result.size == 4
  claim every i, share in result {
    share.player == Player.all[i] and share.millimeters == distance_by(hops, share.player)
  }

  // No millimeter and no percentage point is lost or counted twice.
  claim result.sum(share => share.millimeters) == hops.sum(hop => hop.length)
  claim result.sum(share => share.percent) == 100

  // Rounding never changes anyone's share by a whole point.
  claim every share in result {
    -distance(hops) < share.percent * distance(hops) - 100 * share.millimeters < distance(hops)
  }

  // Moving a point from one player to another wouldn't bring their percentages nearer the truth.
  claim every one in result {
    every other in result {
      (one.percent - other.percent - 1) * distance(hops)
        <= 100 * (one.millimeters - other.millimeters)
    }
  }

  // What one rounding leaves over is carried to the next, so that the percentages add up.
  whole = distance(hops)
  var found = List<Share>(), carry = whole / 2
  for done, player in Player.all {
    invariant found.sum(share => share.millimeters)
      == Player.all[..done].sum(other => distance_by(hops, other))
    invariant 0 <= carry < whole
    invariant found.sum(share => share.percent) * whole + carry
      == 100 * found.sum(share => share.millimeters) + whole / 2

    millimeters = distance_by(hops, player)
    due = 100 * millimeters + carry
    found.push(Share { player, millimeters, percent: due / whole })
    carry = due % whole
  }

  proof every_hop_has_one_owner(hops)
  found
}

// A tie goes to whoever comes first in the list.
pub fn largest(among: [Share]) -> Share {
  require among.size > 0
  claim among.has(result)
  claim every share in among { share.millimeters <= result.millimeters }

  among.max_by(share => share.millimeters) else panic("the list isn't empty")
}
