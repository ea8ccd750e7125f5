// The one game that the page is about. Only the deal and the players' tempers are made up. The
// moves, their force and their quality are worked out from those when the page is built.
import ./deals
import ./game { End, Game, Move }
import ./judge
import ./players { Player }
import ./strategy
import ./tiles { Tile }

pub const deal = deals.written([
  "30 61 22 42 62 53 64",
  "40 50 60 31 32 55 66",
  "00 11 43 63 44 54 65",
  "10 20 21 41 51 52 33",
])

// A `squeeze` leaves the next player with nothing to play.
pub type Occasion = opening | winning | squeeze | double | plain

// In newtons.
pub type Force = Int where 1 <= it <= 400

pub data Slam {
  // Tiles are numbered from 1, in the order that they're laid.
  key number: Int,
  player: Player,
  tile: Tile,
  end: End,
  occasion: Occasion,
  force: Force,

  // Both are none if the play was forced.
  quality: Int?,
  worst_choice: Move?,
}

// A turn with no slam is a pass.
pub data Turn { before: Game, after: Game, slam: Slam? }

pub const turns: List<Turn> = record(Game(deal), strategy.play_out(deal))
pub const slams: List<Slam> = turns.filter_map(turn => turn.slam)

// Nobody needs to shout once they've won.
table temper(player: Player, occasion: Occasion) -> Int {
  _        | :winning => 3
  :ramon   | :plain   => 250
  :ramon   | _        => 330
  :yesenia | :plain   => 110
  :yesenia | _        => 170
  :fello   | :plain   => 85
  :fello   | _        => 130
  :tata    | :plain   => 35
  :tata    | _        => 80
}

fn record(start: Game, moves: [Move]) -> List<Turn> {
  var game = start, recorded = List<Turn>()
  for move in moves {
    after = game.after(move)
    recorded.push(Turn { before: game, after, slam: slam_of(game, move, after) })
    game = after
  }

  recorded
}

fn slam_of(before: Game, move: Move, after: Game) -> Slam? {
  :lay(tile, end) = move else return none
  occasion = occasion_of(tile, after)

  // There's more relief in being rid of a heavy tile.
  force = temper(before.turn, occasion) + 3 * tile.weight()
  grade = judge.grade(before, move)
  Slam {
    number: after.line.size,
    player: before.turn,
    tile,
    end,
    occasion,
    force,
    quality: grade?.quality,
    worst_choice: grade?.worst,
  }
}

fn occasion_of(tile: Tile, after: Game) -> Occasion {
  if after.line.size == 1 { return :opening }
  if after.is_over() { return :winning }
  if after.allows(:pass) { return :squeeze }
  if tile.is_double() { :double } else { :plain }
}
