import random
import ./game { Held }
import ./players { Player }
import ./tiles { full_set }

pub fn shuffled_deal(seed: Int) -> List<Held> {
  var rng = random.new(seed), tiles = copy full_set
  rng.shuffle(edit tiles)
  List.filled_by(28, i => Held { player: Player.all[i / 7], tile: tiles[i] })
}
