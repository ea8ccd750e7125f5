// The words that go with the signs and the verdict. These too are read from the Inquiry.
import ../dominoes/afternoon { Slam }
import ./captions { centimeters }
import ./inquiry { Inquiry }

pub fn force_and_quality(inquiry: Inquiry) -> Text {
  loudest = inquiry.loudest().player
  own = inquiry.hops_by(loudest)
  choices = own.count(hop => hop.slam.quality is not none)
  best = inquiry.hops.max_by(hop => hop.slam.quality else 0)?.slam else panic("the cup has moved")
  "{loudest.label} hits hardest, at {inquiry.average_force(loudest)} newtons a tile, and had a choice on {choices} of those {own.size} plays. "
    + "The best play was {best.player.label}’s {best.tile.label()}. It was worth {best.quality else 0} points, and took {best.force} newtons."
}

pub fn about_slam(slam: Slam) -> Text {
  worth = slam.quality.map(points => "worth {points.with_noun("point", "points")}") else "no choice"
  "Tile {slam.number}, {slam.player.label}’s {slam.tile.label()}: {slam.force} newtons, {worth}"
}

pub fn distances(inquiry: Inquiry) -> Text {
  ranked = inquiry.ranking()
  lead = centimeters(ranked[0].millimeters - ranked[1].millimeters)
  "The cup traveled {centimeters(inquiry.distance())} and never paid a fare. "
    + "{ranked[0].player.label} carried it farthest, {lead} more than {ranked[1].player.label}. "
    + "{ranked[3].player.label} gave it the shortest ride."
}

pub fn last_tile(inquiry: Inquiry) -> Text {
  last = inquiry.last_hop()
  harder = inquiry.hops.count(hop => hop.slam.force > last.slam.force)
  comparison = if harder == inquiry.hops.size - 1 {
    "It was the gentlest tile of the game, and it was enough."
  } else {
    "The cup had lived through {harder.with_noun("harder slam", "harder slams")}, but not this one."
  }

  "The cup stood {last.from.margin()} mm from falling when {last.slam.player.label} laid the {last.slam.tile.label()} with {last.slam.force} newtons. {comparison}"
}

pub fn sentence(inquiry: Inquiry) -> Text {
  culprit = inquiry.largest_share()
  "{culprit.player.label} moved the cup {centimeters(culprit.millimeters)} of its {centimeters(inquiry.distance())}, and accepts with good grace the duty of buying the next pot."
}

pub fn about_loudest(inquiry: Inquiry) -> Text {
  loudest = inquiry.loudest()
  lever = centimeters(inquiry.table.leverage(loudest.player))
  if inquiry.clears_loudest() {
    "Everyone looked at {loudest.player.label}, the loudest. But those slams land just {lever} from the line that the table rocks on, and account for {loudest.percent}%."
  } else {
    "This time it really was the loudest. The table now rocks on a line {lever} from where {loudest.player.label} slams, which is the napkin’s doing, and so a little bit yours."
  }
}

pub fn napkin_label(inquiry: Inquiry) -> Text {
  napkin = inquiry.table.napkin else return "No napkin"
  "{napkin.fold} mm under the {napkin.leg.name} leg"
}

pub fn summary(inquiry: Inquiry) -> Text {
  culprit = inquiry.largest_share()
  "Tile {inquiry.hops.size}, onto {inquiry.victim().label}. {culprit.player.label}, {culprit.percent}%."
}
