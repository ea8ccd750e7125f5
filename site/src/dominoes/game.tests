import random
import ./deals
import ./helpers { shuffled_deal }
import ./tiles { full_set }

fn small_game() -> Game { Game(deals.written(["10 20", "66 53", "65 11", "44 21"])) }

test "the double six has to open" {
  game = small_game()
  expect game.turn == :ramon
  expect game.choices() == [:lay(double_six, :right)]
  expect not game.allows(:lay(Tile(5, 3), :right)) and not game.allows(:pass)
}

test "a needless pass, a mismatch and someone else's tile are all refused" {
  var game = small_game().after(:lay(double_six, :right))
  expect game.play(:pass) fails IllegalMove {}
  expect game.play(:lay(Tile(1, 1), :left)) fails IllegalMove {}
  game.play(:lay(Tile(6, 5), :left))
  expect game.play(:lay(Tile(5, 3), :left)) fails IllegalMove {}
}

test "the first player out wins every pip that's left, for both partners" {
  var game = small_game().after(:lay(double_six, :right)).after(:lay(Tile(6, 5), :left))
  game = game.after(:pass).after(:pass).after(:lay(Tile(5, 3), :left))
  expect game.is_over() and game.points() == 16
  expect Player.all.filter(player => game.is_won_by(player)) == [:ramon, :fello]
}

test "a blocked game goes to the lighter side, and a tie to nobody" {
  blocked = Game(deals.written(["10", "66 53", "11", "00"])).after(:lay(double_six, :right))
  expect blocked.is_over() and blocked.is_won_by(:tata) and not blocked.is_won_by(:fello)
  tied = Game(deals.written(["10", "66 21", "11", "00"])).after(:lay(double_six, :right))
  expect tied.is_over() and not Player.all.any(player => tied.is_won_by(player))
}

test "the choices are just the legal moves, all through a game" (seed: u16) {
  var game = Game(shuffled_deal(seed)), rng = random.new(seed)
  while not game.is_over() {
    choices = game.choices()
    expect choices.all(move => game.allows(move))
    for tile in full_set {
      ways = End.all.map(end => Move.lay(tile, end))
      expect ways.any(move => game.allows(move)) == ways.any(move => choices.has(move))
    }

    game.play(choices[rng.below(choices.size)])
  }

  expect game.held.size + game.line.size == 28
}
