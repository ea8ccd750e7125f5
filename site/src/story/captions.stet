// The words that go with the replay. Whatever they say about the game is read from the Inquiry.
import ../dominoes/afternoon { Slam, Turn }
import ../dominoes/game { Game, Move }
import ../dominoes/players { Player }
import ../dominoes/tiles { Pips }
import ../physics/journey { Hop, cup_radius }
import ../physics/wobble { Table, short_leg, shortfall }
import ./figures { centimeters, counted, mm }
import ./inquiry { Inquiry }
import ./loudness { loudness_of }

pub fn setting(table: Table) -> Text {
  napkin = table.napkin
    else return "Its {short_leg.name} leg is {mm(shortfall)} short, and it has never apologized. Someone has left a coffee on it to go cold."

  "With {mm(napkin.fold)} of napkin under its {napkin.leg.name} leg, the table {posture(table)}. Same deal, same slams."
}

fn posture(table: Table) -> Text {
  if table.wobble() > 0 { return "wobbles by {mm(table.wobble())} and feels wonderful" }
  low = table.lean() else return "doesn’t wobble at all, and hardly knows itself"
  "doesn’t wobble, but leans toward its {low.name} leg"
}

pub fn headline(turn: Turn) -> Text {
  slam = turn.slam else return "{turn.before.turn.label} knocks."
  "{slam.player.label} {loudness_of(slam.force).verb} the {slam.tile.label()}."
}

// Why the player did it.
pub fn about_play(turn: Turn) -> Text {
  slam = turn.slam
    else return "The line wants {wanted(turn.before)}, and there’s none in that hand. The cup gets a rest."
  match slam.occasion {
    :opening => "The double six always opens."
    :winning => about_win(turn, slam)
    :squeeze => "That leaves {turn.after.turn.label} with nothing to play."
    :double | :plain => about_choice(turn, slam)
  }
}

fn about_choice(turn: Turn, slam: Slam) -> Text {
  game = turn.before
  quality = slam.quality else return "The line wants {wanted(game)}, and no other tile will do."
  choices = game.choices().size
  if quality == 0 {
    return "There were {choices} choices, and nothing between them."
  }

  worst = slam.worst_choice else panic("there was a choice")
  "The {slam.tile.label()} leaves {left_open(turn.after)}. The {choice_label(game, worst)} would have ended {counted(quality, "point")} worse."
}

fn left_open(game: Game) -> Text {
  ends = game.ends() else panic("a tile has been laid")
  (low, high) = (min(ends.left, ends.right), max(ends.left, ends.right))
  if low == high { "{suit(low)} at both ends" } else { "{suit(low)} and {suit(high)} open" }
}

// This names the end too, if the tile fits two different ones.
fn choice_label(game: Game, choice: Move) -> Text {
  :lay(tile, end) = choice else panic("a player with a choice can't pass")
  ends = game.ends() else panic("the opening isn't a choice")
  fits_both = ends.left != ends.right and tile.has(ends.left) and tile.has(ends.right)
  if fits_both { "{tile.label()} on the {pips_name(ends.at(end))}" } else { tile.label() }
}

fn about_win(turn: Turn, slam: Slam) -> Text {
  cry = if turn.before.choices().size == 2 { "It fits both ends: ¡capicúa!" } else { "¡Dominó!" }
  "{cry} {slam.player.label} and {slam.player.partner().label} win {counted(turn.after.points(), "point")}."
}

fn wanted(game: Game) -> Text {
  ends = game.ends() else return "the double six"
  if ends.left == ends.right { suit(ends.left) } else { "{suit(ends.left)} or {suit(ends.right)}" }
}

fn suit(pips: Pips) -> Text { "a {pips_name(pips)}" }

fn pips_name(pips: Pips) -> Text {
  if pips == 0 { "blank" } else { "{pips}" }
}

// Most hops need no remark.
pub fn about_hop(inquiry: Inquiry, hop: Hop) -> Text? {
  if hop.length == 0 { return none }
  if not hop.to.is_on_table() { return "The cup has run out of table." }
  if hop.to.margin() < cup_radius <= hop.from.margin() {
    return "The cup is now looking over the edge."
  }

  if inquiry.longest_hop() == hop {
    return "No hop all day beats this one. The table takes a bow."
  }

  if hop.slam.force > 300 and hop.length < 15 {
    return "The dog leaves the ground. The cup hardly stirs."
  }

  none
}

// As in "25 hops and 77.7 cm".
fn hops_and_distance(inquiry: Inquiry) -> Text {
  "{counted(journey.trail(inquiry.hops).size, "hop")} and {centimeters(inquiry.distance())}"
}

pub fn fall(inquiry: Inquiry) -> Text {
  "After {hops_and_distance(inquiry)}, the cup steps off. The table looks the other way."
}

pub fn splash(inquiry: Inquiry) -> Text {
  unplayed = afternoon.slams.size - inquiry.hops.size
  timing = if unplayed == 0 {
    "just as the game ends"
  } else {
    "with {counted(unplayed, "tile")} still to play"
  }

  "It lands on {inquiry.victim().label}, {timing}. Everyone has a theory."
}

pub fn relief(inquiry: Inquiry) -> Text {
  "After {hops_and_distance(inquiry)}, the cup stops {centimeters(inquiry.last_hop().to.margin())} from the edge. “I can breathe again,” says Ramón. “The patient will live,” says Yesenia."
}

pub const thanks = "“Cold, but all there,” says Doña Tata. “Who’ll share it?” “After you, old friend,” says Don Fello. The table takes all the credit."

pub fn cheer(inquiry: Inquiry) -> Text {
  "{counted(inquiry.hops.size, "tile")}, and the cup never moved. “Made to measure!” says Don Fello. “A full recovery,” says Yesenia. “Thank you, neighbor.”"
}

pub const toast = "“Full marks, mi amor,” Doña Tata tells you. “Pull up a chair,” says Ramón. “The coffee’s on me!” The table sulks in a party hat."

pub fn trail(inquiry: Inquiry) -> Text {
  longest = inquiry.longest_hop() else panic("the cup has moved")
  "The cup kept its own record. Each stroke is one hop, in the color of whoever slammed. None is longer than {longest.slam.player.label}’s {longest.slam.tile.label()}, at {centimeters(longest.length)}."
}

pub fn stance(table: Table) -> Text {
  (one, other) = table.hinge() else return lean(table)
  by_lever = Player.all.sorted_by(player => table.leverage(player))
  "The table is a seesaw on its {one.name} and {other.name} legs. {by_lever[0].label} slams closest to that line, where force is wasted. {by_lever[3].label} slams farthest out."
}

fn lean(table: Table) -> Text {
  low = table.lean() else panic("a level table with no wobble leaves no trail")
  "The table stands firm on all four feet, but leans toward its {low.name} leg, so the cup rattles downhill. The table calls this good posture."
}
