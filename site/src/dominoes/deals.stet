import ./game { Held }
import ./players { Player }
import ./tiles { Pips, Tile }

// Reads four hands such as "66 41 30", in the order of play. It's for deals that are written in
// the source, so a mistake in one is a panic.
pub fn written(hands: [Str]) -> List<Held> {
  var deal = List<Held>()
  for player in Player.all {
    for word in hands[Int(player)].words() {
      deal.push(Held { player, tile: Tile(pips_of(word[0]), pips_of(word[1])) })
    }
  }

  deal
}

fn pips_of(digit: u8) -> Pips {
  Pips.of(Int(digit) - '0') else panic("a half has 0 to 6 pips")
}
