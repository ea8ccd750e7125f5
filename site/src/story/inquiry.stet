// All the facts about one afternoon. Every chart and caption is drawn from an Inquiry.
import ../dominoes/afternoon { Turn }
import ../dominoes/players { Player }
import ../physics/journey { Hop, Victim, cup_start }
import ../physics/wobble { Napkin, Table, shortfall }
import ./blame { Share }
import ./tape { Reading }

// Only a spill has a culprit.
pub type Ending = spilled(culprit: Share) | saved(closest_call: Hop) | cured

pub type Inquiry {
  pub readonly table: Table,

  // The whole game, or as far as the tile that spills the cup.
  pub readonly turns: List<Turn>,
  pub readonly hops: List<Hop>,
  pub readonly shares: List<Share>,
}
  // The hops are what the afternoon's slams do to this very table, one each and in order.
  claim 0 < @hops.size <= afternoon.slams.size
  claim every i, hop in @hops { hop.slam == afternoon.slams[i] }
  claim every hop in @hops {
    hop.to == hop.from.plus(@table.shove(hop.slam.player, hop.slam.force))
  }
  claim every hop in @hops { hop.length == hop.to.minus(hop.from).length() }
  claim every hop in @hops { (hop.length == 0) == (hop.to == hop.from) }

  // They're the whole journey, from the cup's first place until it falls or the game ends.
  claim every i, hop in @hops {
    hop.from == (if i == 0 { cup_start } else { @hops[i - 1].to })
  }
  claim every hop in @hops { hop.from.is_on_table() }
  claim @hops.size == afternoon.slams.size or not @hops[@hops.size - 1].to.is_on_table()

  // Each player has one share, which is made of their own hops and nobody else's.
  claim @shares.size == 4
  claim every i, share in @shares { share.player == Player.all[i] }
  claim every share in @shares { share.length.millimeters == moved_by(@hops, share.player) }

  // The shares add up to the journey, and each percentage is within a point of exact.
  claim @shares.sum(share => share.length.millimeters) == @hops.sum(hop => hop.length)
  claim @hops.sum(hop => hop.length) == 0 or @shares.sum(share => share.percent) == 100
  claim every share in @shares {
    whole = @hops.sum(hop => hop.length)
    error = share.percent * whole - 100 * share.length.millimeters
    if whole == 0 { share.percent == 0 } else { -whole < error < whole }
  }

  // Moving a point from one player to another wouldn't bring their percentages nearer the truth.
  claim every one in @shares {
    every other in @shares {
      (one.percent - other.percent - 1) * @hops.sum(hop => hop.length)
        <= 100 * (one.length.millimeters - other.length.millimeters)
    }
  }

  // Nobody is shown with more of the blame than someone who moved the cup farther.
  claim every one in @shares {
    every other in @shares {
      one.length.millimeters >= other.length.millimeters or one.percent <= other.percent
    }
  }

  // The shares' inches add up to the journey's, and each is under a tenth from exact.
  claim is_nearest(@shares.sum(share => share.length.tenths), @hops.sum(hop => hop.length))
  claim every share in @shares { -tenth < loss(share) < tenth }

  // Those that are rounded up would have lost most by being rounded down. In a tie, they're the
  // higher on the sign.
  claim every up in @shares {
    every down in @shares {
      if loss(up) < 0 <= loss(down) {
        loss(up) + tenth > loss(down) or (loss(up) + tenth == loss(down) and is_above(up, down))
      }
    }
  }

  // Nobody is shown with more inches than someone who moved the cup farther.
  claim every one in @shares {
    every other in @shares {
      one.length.millimeters >= other.length.millimeters or one.length.tenths <= other.length.tenths
    }
  }

// This is kept apart from `blame.distance_by`, so that a slip there can't change the claims too.
spec fn moved_by(hops: [Hop], player: Player) -> Int {
  hops.sum(hop => if hop.slam.player == player { hop.length } else { 0 })
}

// A tenth of an inch, in hundredths of a millimeter. This too is only for the claims, and is kept
// apart from the tape's.
const tenth = 254

spec fn is_nearest(tenths: Int, millimeters: Int) -> Bool {
  -tenth < 2 * (tenth * tenths - 100 * millimeters) < tenth
}

// What a share has lost by rounding, in hundredths of a millimeter.
spec fn loss(share: Share) -> Int { 100 * share.length.millimeters - tenth * share.length.tenths }

// The order on Exhibit C's sign.
spec fn is_above(one: Share, other: Share) -> Bool {
  one.length.millimeters > other.length.millimeters
    or (one.length.millimeters == other.length.millimeters and Int(one.player) < Int(other.player))
}

pub fn Inquiry.new(napkin: Napkin?) -> Inquiry {
  claim result.table.napkin == napkin and result.table.missing == shortfall

  table = Table { napkin }
  hops = journey.walk(table, afternoon.slams)
  turns = afternoon.turns.filter(turn => turn.before.line.size < hops.size)
  Inquiry { table, turns, shares: blame.shares(hops), hops }
}

pub fn Inquiry.last_hop(self) -> Hop { @hops[@hops.size - 1] }

// A tie goes to the earliest, and there's none if the cup never moves.
pub fn Inquiry.longest_hop(self) -> Hop? { journey.trail(@hops).max_by(hop => hop.length) }

// This is none for a pass.
pub fn Inquiry.hop_in(self, turn: Turn) -> Hop? { @hops[(try turn.slam).number - 1] }

pub fn Inquiry.hops_by(self, player: Player) -> List<Hop> {
  // Laid end to end, as Exhibit C lays them, they come to that player's share.
  claim every hop in result { hop.slam.player == player }
  claim result.sum(hop => hop.length) == moved_by(@hops, player)

  @hops.filter(hop => hop.slam.player == player)
}

pub fn Inquiry.distance(self) -> Int {
  claim result == @shares.sum(share => share.length.millimeters)

  blame.distance(@hops)
}

pub fn Inquiry.whole_journey(self) -> Reading {
  // The bill adds up in both units.
  claim result.millimeters == @shares.sum(share => share.length.millimeters)
  claim result.tenths == @shares.sum(share => share.length.tenths)

  Reading { millimeters: @distance(), tenths: tape.nearest_tenth(@distance()) }
}

pub fn Inquiry.victim(self) -> Victim { journey.victim_under(@last_hop().to) }

pub fn Inquiry.largest_share(self) -> Share {
  claim @shares.has(result) and result.length.millimeters == moved_by(@hops, result.player)

  // Nobody is named while someone else moved the cup farther.
  claim every player: Player { moved_by(@hops, player) <= result.length.millimeters }
  claim (result.length.millimeters > 0) == (@distance() > 0)

  blame.largest(@shares)
}

pub fn Inquiry.ending(self) -> Ending {
  claim (result is :spilled(_)) == @hops.any(hop => not hop.to.is_on_table())
  claim (result is :cured) == @hops.all(hop => hop.to == cup_start)

  // Nobody is convicted while someone else moved the cup farther, or for a cup they never moved.
  claim if result is :spilled(culprit) {
    culprit == @largest_share() and culprit.length.millimeters > 0
  }

  // The coffee isn't called safe until it has lasted the whole game.
  claim result is :spilled(_) or @hops.size == afternoon.slams.size

  // No tile left the cup nearer the edge than the closest call, and no earlier one left it as near.
  claim if result is :saved(closest) {
    any i in 0..@hops.size {
      @hops[i] == closest and every j in 0..i { @hops[j].to.margin() > closest.to.margin() }
    }
  }

  claim if result is :saved(closest) { @hops.all(hop => hop.to.margin() >= closest.to.margin()) }

  proof no_journey_leaves_the_cup_at_its_start(@hops)
  if not @last_hop().to.is_on_table() { return :spilled(@largest_share()) }
  if @hops.all(hop => hop.to == cup_start) { return :cured }
  :saved(@hops.min_by(hop => hop.to.margin()) else panic("a tile has been laid"))
}

proof fn no_journey_leaves_the_cup_at_its_start(hops: [Hop]) {
  require every hop in hops { hop.length > 0 or hop.to == hop.from }
  require every i, hop in hops {
    hop.from == (if i == 0 { cup_start } else { hops[i - 1].to })
  }

  claim hops.size == 0 or hops.sum(hop => hop.length) > 0 or hops[hops.size - 1].to == cup_start

  if hops.size > 0 {
    no_journey_leaves_the_cup_at_its_start(hops[..hops.size - 1])
  }
}

// To the nearest newton.
pub fn Inquiry.average_force(self, player: Player) -> Int {
  spec slammed = @hops.filter(hop => hop.slam.player == player)
  spec error = result * slammed.size - slammed.sum(hop => hop.slam.force)
  claim if slammed.is_empty() { result == 0 } else { -slammed.size < 2 * error <= slammed.size }

  own = @hops_by(player)
  if own.is_empty() { 0 } else { (own.sum(hop => hop.slam.force) + own.size / 2) / own.size }
}

pub fn Inquiry.loudest(self) -> Share {
  claim @shares.has(result)
  claim every player: Player { @average_force(player) <= @average_force(result.player) }

  @shares.max_by(share => @average_force(share.player)) else panic("there are four shares")
}

// From the most to blame to the least.
pub fn Inquiry.ranking(self) -> List<Share> {
  claim is_permutation(result, @shares)
  claim every i in 1..result.size { is_above(result[i - 1], result[i]) }

  // Even in a tie, the charts don't put one player first while the verdict names another.
  claim result[0] == @largest_share()

  @shares.sorted_by(share => -share.length.millimeters)
}

pub fn Inquiry.clears_loudest(self) -> Bool {
  // The loudest is cleared if someone moved the cup farther, and not if everyone moved it less.
  spec suspect = @loudest()
  claim if @shares.any(share => share.length.millimeters > suspect.length.millimeters) { result }
  claim if result {
    @shares.any(
      share => share.player != suspect.player
        and share.length.millimeters >= suspect.length.millimeters
    )
  }

  @loudest().player != @largest_share().player
}
