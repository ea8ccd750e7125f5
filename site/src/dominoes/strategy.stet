// How the neighbors choose a tile. They follow the old advice: shed doubles and heavy tiles, keep
// your own numbers open, cover your rivals' numbers, and remember who has passed on what.
import ./game { End, Ends, Game, Held, Move }
import ./players { Player }
import ./tiles { Pips, Tile }

// What everyone at the table has seen.
type Memory { passed_on: Set<(Player, Pips)> = Set(), last_played: Map<End, Player> = Map() }

// Plays a deal to its end, and returns every move.
pub fn play_out(deal: [Held]) -> List<Move> {
  var game = Game(deal), memory = Memory {}, moves = List<Move>()
  while not game.is_over() {
    move = memory.choose(game.turn, game.hand(game.turn), game.ends(), game.choices())
    memory.note(game.turn, game.ends(), move)
    game = game.after(move)
    moves.push(move)
  }

  moves
}

// This isn't given the Game, so it can't look at anyone else's tiles.
fn Memory.choose(self, player: Player, hand: [Tile], ends: Ends?, choices: [Move]) -> Move {
  open = ends else return choices[0]
  choices.min_by(move => -@appeal(player, hand, open, move)) else panic("there's always a choice")
}

fn Memory.appeal(self, player: Player, hand: [Tile], ends: Ends, move: Move) -> Int {
  :lay(tile, end) = move else return 0
  var score = tile.weight() + (if tile.is_double() { 12 } else { 0 })
  left_open = ends.after(tile, end)
  for pips in [left_open.left, left_open.right] {
    score += 4 * hand.count(other => other != tile and other.has(pips))
    if @passed_on.has((player.next(), pips)) { score += 10 }
    if @passed_on.has((player.partner(), pips)) { score -= 10 }
    if @passed_on.has((player.next().partner(), pips)) { score += 5 }
  }

  covered = @last_played.get(end) else return score
  if covered.sides_with(player) { score - 5 } else { score + 5 }
}

fn Memory.note(edit self, player: Player, ends: Ends?, move: Move) {
  if move is :lay(_, end) {
    @last_played[end] = player
  } else if ends is some(open) {
    @passed_on.add((player, open.left))
    @passed_on.add((player, open.right))
  }
}
