// Grades a move by searching the rest of the game, with every hand face up.
import ./game { Ends, Game, Move }
import ./players { Player }
import ./tiles { Tile, full_set }

// This is more than all the pips in the set.
const beyond_any_score = 1000

// A set of tiles, with one bit for each tile of `full_set`.
type Tiles = u32

const suits: List<Tiles> =
  List.filled_by(7, pips => bits_of(full_set.filter(tile => tile.has(pips))))

// A Game is too slow to search when the page is built, so this stands in for it. The hands are
// named as the player whose turn it is would name them.
type Position { mine: Tiles, next: Tiles, partner: Tiles, previous: Tiles, ends: Ends }

// What the mover's side will score after this move if everyone then plays perfectly. It's negative
// when the other side scores.
pub fn outcome(game: Game, move: Move) -> Int {
  -Position(game.after(move)).best_score(-beyond_any_score, beyond_any_score)
}

// A move's `quality` is how many points better it ends than the `worst` choice.
pub data Grade { quality: Int, worst: Move }

// This is none if there was no other choice.
pub fn grade(game: Game, move: Move) -> Grade? {
  choices = game.choices()
  if choices.size < 2 { return none }
  outcomes = choices.map(choice => (choice, outcome(game, choice)))
  chosen = choices.find(move) else panic("the move is one of the choices")
  (worst, lowest) = outcomes.min_by(pair => pair.1) else panic("there are several choices")
  Grade { quality: outcomes[chosen].1 - lowest, worst }
}

fn bits_of(tiles: [Tile]) -> Tiles {
  var bits: Tiles = 0
  for index, tile in full_set {
    if tiles.has(tile) { bits |= u32(1) << index }
  }

  bits
}

fn weight_of(tiles: Tiles) -> Int {
  var rest = tiles, weight = 0
  while rest != 0 {
    weight += full_set[rest.trailing_zeros()].weight()
    rest &= rest - 1
  }

  weight
}

fn Position.new(game: Game) -> Position {
  Position {
    mine: bits_of(game.hand(game.turn)),
    next: bits_of(game.hand(game.turn.next())),
    partner: bits_of(game.hand(game.turn.partner())),
    previous: bits_of(game.hand(game.turn.next().partner())),
    ends: game.ends() else panic("a move has been made"),
  }
}

fn Position.next_turn(self, kept: Tiles, ends: Ends) -> Position {
  Position { mine: @next, next: @partner, partner: @previous, previous: kept, ends }
}

// An alpha-beta search, for the side whose turn it is. The sides always alternate, since a pass
// counts as a move.
fn Position.best_score(self, floor: Int, ceiling: Int) -> Int {
  all = @mine | @next | @partner | @previous
  playable = suits[@ends.left] | suits[@ends.right]
  if @previous == 0 { return -weight_of(all) }
  if (all & playable) == 0 { return @blocked_score() }
  if (@mine & playable) == 0 {
    return -@next_turn(@mine, @ends).best_score(-ceiling, -floor)
  }

  var best = floor
  for (covered, other) in [(@ends.left, @ends.right), (@ends.right, @ends.left)] {
    var untried = @mine & suits[covered]
    while untried != 0 {
      index = untried.trailing_zeros()
      untried &= untried - 1
      ends = Ends { left: other, right: full_set[index].other_half(covered) }
      best = max(best, -@next_turn(@mine ^ (u32(1) << index), ends).best_score(-ceiling, -best))
      if best >= ceiling { return best }
    }

    if covered == other { break }
  }

  best
}

fn Position.blocked_score(self) -> Int {
  (ours, theirs) = (weight_of(@mine | @partner), weight_of(@next | @previous))
  if ours == theirs { 0 } else if ours < theirs { ours + theirs } else { -(ours + theirs) }
}
