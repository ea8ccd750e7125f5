import random
import ./game { Held }
import ./players { Player }
import ./tiles { Tile }

pub fn full_set() -> List<Tile> {
  var tiles = List<Tile>()
  for low in 0..=6 {
    for high in low..=6 { tiles.push(Tile(low, high)) }
  }

  tiles
}

pub fn shuffled_deal(seed: Int) -> List<Held> {
  var rng = random.new(seed), tiles = full_set()
  rng.shuffle(edit tiles)
  List.filled_by(28, i => Held { player: Player.all[i / 7], tile: tiles[i] })
}
