// All the facts about one accident. Every chart and caption is drawn from an Inquiry.
import ../dominoes/afternoon { Turn }
import ../dominoes/players { Player }
import ../physics/journey { Hop, Victim }
import ../physics/wobble { Leg, Table }
import ./blame { Share }

pub type Inquiry {
  pub readonly table: Table,

  // The game as far as the tile that spills the cup.
  pub readonly turns: List<Turn>,
  pub readonly hops: List<Hop>,
  pub readonly shares: List<Share>,
}
  claim @shares.sum(share => share.millimeters) == @hops.sum(hop => hop.length)
  claim @shares.sum(share => share.percent) == 100

pub fn Inquiry.new(napkin: Leg?) -> Inquiry {
  table = Table { napkin }
  hops = journey.walk(table, afternoon.slams)
  turns = afternoon.turns.filter(turn => turn.before.line.size < hops.size)
  Inquiry { table, turns, shares: blame.shares(hops), hops }
}

pub fn Inquiry.last_hop(self) -> Hop { @hops[@hops.size - 1] }

// This is none for a pass.
pub fn Inquiry.hop_in(self, turn: Turn) -> Hop? { @hops[(try turn.slam).number - 1] }

pub fn Inquiry.hops_by(self, player: Player) -> List<Hop> {
  @hops.filter(hop => hop.slam.player == player)
}

pub fn Inquiry.distance(self) -> Int { blame.distance(@hops) }

pub fn Inquiry.victim(self) -> Victim { journey.victim_under(@last_hop().to) }

pub fn Inquiry.culprit(self) -> Share { blame.largest(@shares) }

// To the nearest newton.
pub fn Inquiry.average_force(self, player: Player) -> Int {
  own = @hops_by(player)
  if own.is_empty() { 0 } else { (own.sum(hop => hop.slam.force) + own.size / 2) / own.size }
}

pub fn Inquiry.loudest(self) -> Share {
  @shares.max_by(share => @average_force(share.player)) else panic("there are four shares")
}

// From the most to blame to the least.
pub fn Inquiry.ranking(self) -> List<Share> { @shares.sorted_by(share => -share.millimeters) }

pub fn Inquiry.clears_loudest(self) -> Bool { @loudest().player != @culprit().player }
