// The words that go with the signs and the verdict. These too are read from the Inquiry.
import ../dominoes/afternoon { Slam }
import ../dominoes/players { Player }
import ../physics/journey { Hop }
import ./blame { Share }
import ./figures { centimeters, counted, in_both_units, mm, numbered }
import ./inquiry { Inquiry }

pub fn force_and_quality(inquiry: Inquiry) -> Text {
  loudest = inquiry.loudest().player
  own = inquiry.hops_by(loudest)
  choices = own.count(hop => hop.slam.quality is not none)
  best =
    inquiry.hops.max_by(hop => hop.slam.quality else 0)?.slam else panic("a tile has been laid")
  "{loudest.label} hits hardest, at {counted(inquiry.average_force(loudest), "newton")} a tile, and had a choice on {choices} of those {own.size} plays. "
    + "The best play was {best.player.label}’s {best.tile.label()}. It was worth {counted(best.quality else 0, "point")}, and took {counted(best.force, "newton")}."
}

pub fn about_slam(slam: Slam) -> Text {
  worth = slam.quality.map(points => "worth {counted(points, "point")}") else "no choice"
  "{numbered("Tile", slam.number)}, {slam.player.label}’s {slam.tile.label()}: {counted(slam.force, "newton")}, {worth}"
}

pub fn distances(inquiry: Inquiry) -> Text {
  ranked = inquiry.ranking()
  lead = centimeters(ranked[0].length.millimeters - ranked[1].length.millimeters)
  "The cup traveled {centimeters(inquiry.distance())} and never paid a fare. "
    + "{ranked[0].player.label} carried it farthest, {lead} more than {ranked[1].player.label}. "
    + "{ranked[3].player.label} gave it the shortest ride."
}

pub fn last_tile(inquiry: Inquiry) -> Text {
  last = inquiry.last_hop()
  harder = inquiry.hops.count(hop => hop.slam.force > last.slam.force)
  comparison = if harder == inquiry.hops.size - 1 {
    "It was the gentlest tile of the game, and it was enough."
  } else {
    "The cup had lived through {harder.with_noun("harder slam", "harder slams")}, but not this one."
  }

  "The cup stood {mm(last.from.margin())} from falling when {last.slam.player.label} laid the {last.slam.tile.label()} with {counted(last.slam.force, "newton")}. {comparison}"
}

pub fn closest_call(inquiry: Inquiry, closest: Hop) -> Text {
  (slam, last) = (closest.slam, inquiry.last_hop())
  afterward = if closest == last {
    "Then the game ran out before the table did."
  } else if closest.to.margin() == last.to.margin() {
    "It came no closer, and was still there when the game ended."
  } else {
    "It thought better of it, and ended the game {centimeters(last.to.margin())} away."
  }

  "{numbered("Tile", slam.number)}, {slam.player.label}’s {slam.tile.label()}, left the cup {centimeters(closest.to.margin())} from the edge. {afterward}"
}

pub data Stamp { key word: Text, reason: Text }
pub data Ruling { title: Text, sentence: Text, stamps: List<Stamp> }

const at_large = Stamp {
  word: "At large",
  reason: "On four equal legs, the cup wouldn’t have moved at all. The table declined to comment.",
}

pub fn ruling(inquiry: Inquiry) -> Ruling {
  match inquiry.ending() {
    :spilled(culprit) => on_spill(inquiry, culprit)
    :saved(_) => on_save(inquiry)
    :cured => on_cure(inquiry)
  }
}

fn on_spill(inquiry: Inquiry, culprit: Share) -> Ruling {
  word = if inquiry.clears_loudest() { "Cleared" } else { "Caught" }
  Ruling {
    title: "It was {culprit.player.label}",
    sentence: "{culprit.player.label} moved the cup {in_both_units(culprit.length)} of its {in_both_units(inquiry.whole_journey())}, and accepts with good grace the duty of buying the next pot.",
    stamps: [Stamp { word, reason: about_loudest(inquiry) }, at_large],
  }
}

fn on_save(inquiry: Inquiry) -> Ruling {
  share = inquiry.largest_share()
  reason = "The coffee is still on the table, and all four are still friends."
  Ruling {
    title: "No harm done",
    sentence: "{share.player.label} moved the cup farthest, {in_both_units(share.length)} of its {in_both_units(inquiry.whole_journey())}, or {share.percent}%, and owes nobody a pot.",
    stamps: [Stamp { word: "No case", reason }, at_large],
  }
}

fn on_cure(inquiry: Inquiry) -> Ruling {
  names = Player.all.map(player => player.label)
  Ruling {
    title: "It was the table",
    sentence: "On four equal legs, the same {inquiry.hops.size} slams moved the cup {centimeters(inquiry.distance())}. It was the short leg all along.",
    stamps: [
      Stamp {
        word: "Cleared",
        reason: "{names[..3].join(", ")} and {names[3]} may all slam as hard as they please.",
      },
      Stamp {
        word: "Guilty",
        reason: "The table is sentenced to wear the napkin for life. It plans to appeal.",
      },
    ],
  }
}

fn about_loudest(inquiry: Inquiry) -> Text {
  loudest = inquiry.loudest()
  lever = centimeters(inquiry.table.leverage(loudest.player))
  if inquiry.clears_loudest() {
    "Everyone looked at {loudest.player.label}, the loudest. But those slams land just {lever} from the line that the table rocks on, and account for {loudest.percent}%."
  } else {
    "This time it really was the loudest. The table now rocks on a line {lever} from where {loudest.player.label} slams, which is the napkin’s doing, and so a little bit yours."
  }
}

pub fn napkin_label(inquiry: Inquiry) -> Text {
  napkin = inquiry.table.napkin else return "No napkin"
  "{mm(napkin.fold)} under the {napkin.leg.name} leg"
}

pub fn summary(inquiry: Inquiry) -> Text {
  match inquiry.ending() {
    :spilled(culprit) => "{numbered("Tile", inquiry.hops.size)}, onto {inquiry.victim().label}. {culprit.player.label}, {culprit.percent}%."
    :saved(closest) => "Closest call: {centimeters(closest.to.margin())}, on {numbered("tile", closest.slam.number)}."
    :cured => "The cup never moved."
  }
}
