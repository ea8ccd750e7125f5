import ./deals
import ./helpers { shuffled_deal }
import ./strategy
import ./tiles { Tile, double_six }

fn final_score(game: Game, side: Player) -> Int {
  if game.is_won_by(side) { return game.points() }
  if game.is_won_by(side.next()) { -game.points() } else { 0 }
}

// A search of the real Game, with nothing left out.
fn plain_score(game: Game, side: Player) -> Int {
  scores = game.choices().map(move => plain_score(game.after(move), side))
  best = if game.turn.sides_with(side) { scores.max() } else { scores.min() }
  best else final_score(game, side)
}

test "the judge agrees with a plain search of an endgame" {
  deal = shuffled_deal(each(0..25))
  var game = Game(deal)
  for move in strategy.play_out(deal) {
    if game.held.size <= 13 {
      expect outcome(game, move) == plain_score(game.after(move), game.turn)
    }

    game.play(move)
  }

  expect game.is_over()
}

test "quality is the gap to the worst choice" {
  opening = Game(deals.written(["10", "66 55", "61 62", "20"]))
  expect grade(opening, :lay(double_six, :right)) is none

  // The 6–1 lets her partner out for 20 points, and the 6–2 lets Don Fello out for 18.
  game = opening.after(:lay(double_six, :right))
  worst = Move.lay(Tile(6, 2), :right)
  expect grade(game, :lay(Tile(6, 1), :right)) == Grade { quality: 38, worst }
  expect grade(game, worst) == Grade { quality: 0, worst }
}
