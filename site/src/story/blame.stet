// Divides the cup's journey among the four players.
import ../dominoes/players { Player }
import ../physics/journey { Hop }
import ./rounding
import ./tape { Reading }

pub data Share { key player: Player, length: Reading, percent: Int }

pub fn distance(hops: [Hop]) -> Int { hops.sum(hop => hop.length) }

pub fn distance_by(hops: [Hop], player: Player) -> Int {
  hops.sum(hop => if hop.slam.player == player { hop.length } else { 0 })
}

proof fn every_hop_has_one_owner(hops: [Hop]) {
  claim distance(hops)
    == distance_by(hops, :tata)
      + distance_by(hops, :ramon)
      + distance_by(hops, :yesenia)
      + distance_by(hops, :fello)

  if hops.size > 0 { every_hop_has_one_owner(hops[..hops.size - 1]) }
}

// If the cup never moved, every share is nothing.
pub fn shares(hops: [Hop]) -> List<Share> {
  // Each player is charged for their own hops and for nobody else's.
  claim result.size == 4
  claim every i, share in result {
    share.player == Player.all[i] and share.length.millimeters == distance_by(hops, share.player)
  }

  // No millimeter, tenth of an inch or percentage point is lost or counted twice.
  claim result.sum(share => share.length.millimeters) == hops.sum(hop => hop.length)
  claim result.sum(share => share.length.tenths) == tape.nearest_tenth(distance(hops))
  claim if distance(hops) > 0 {
    result.sum(share => share.percent) == 100
  } else {
    result.all(share => share.percent == 0)
  }

  // Rounding never changes anyone's share by a whole point.
  claim every share in result {
    whole = distance(hops)
    whole == 0 or -whole < share.percent * whole - 100 * share.length.millimeters < whole
  }

  // Moving a point from one player to another wouldn't bring their percentages nearer the truth.
  claim every one in result {
    every other in result {
      (one.percent - other.percent - 1) * distance(hops)
        <= 100 * (one.length.millimeters - other.length.millimeters)
    }
  }

  rides: List<Size> = List.filled_by(4, i => distance_by(hops, Player.all[i]))
  proof every_hop_has_one_owner(hops)
  percents = if distance(hops) > 0 { percentages(rides, distance(hops)) } else { List.filled(4, 0) }
  tenths = tape.split(rides)
  divided = List.filled_by(4, i => Share {
    player: Player.all[i],
    length: Reading { millimeters: rides[i], tenths: tenths[i] },
    percent: percents[i],
  })

  // Without this, the proof that the percentages make 100 takes a long search.
  prove divided.sum(share => share.percent) == percents[0] + percents[1] + percents[2] + percents[3]
  divided
}

// Unlike a spare tenth of an inch, a spare point goes to the earlier part in a tie.
fn percentages(parts: [Size], whole: Size) -> List<Int> {
  require parts.size == 4 and whole == parts.sum() and whole > 0
  claim result.size == 4 and result.sum() == 100
  claim every i in 0..4 { -whole < result[i] * whole - 100 * parts[i] < whole }
  claim every i in 0..4 {
    every j in 0..4 {
      lost_more = 100 * (parts[i] - parts[j]) - whole * (result[i] - result[j])
      lost_more < whole or (lost_more == whole and i > j)
    }
  }

  amounts: List<Size> = List.filled_by(4, i => 100 * parts[i])
  rounding.to_total(amounts, whole, 100, :to_earlier)
}

// A tie goes to whoever comes first in the list.
pub fn largest(among: [Share]) -> Share {
  require among.size > 0
  claim among.has(result)
  claim every share in among { share.length.millimeters <= result.length.millimeters }

  among.max_by(share => share.length.millimeters) else panic("the list isn't empty")
}
