// The rules of one hand of partners' dominoes. A Game can only be changed by a legal move.
import ./players { Player }
import ./tiles { Pips, Tile, double_six }

pub type End = left | right
pub type Move = lay(tile: Tile, end: End) | pass
pub data IllegalMove {}

// A tile that's still in someone's hand.
pub data Held { player: Player, tile: Tile }

// The numbers that face left and right, on one laid tile or on the whole line.
pub data Ends { left: Pips, right: Pips }

pub fn Ends.at(self, end: End) -> Pips {
  if end == :left { @left } else { @right }
}

pub fn Ends.accepts(self, tile: Tile) -> Bool { tile.has(@left) or tile.has(@right) }

pub fn Ends.after(self, tile: Tile, end: End) -> Ends {
  match end {
    :left => Ends { left: tile.other_half(@left), right: @right }
    :right => Ends { left: @left, right: tile.other_half(@right) }
  }
}

pub type Game {
  pub readonly held: List<Held>,
  pub readonly line: List<Ends>,
  pub readonly turn: Player,
}
  // Wherever two tiles touch, their numbers match.
  claim every i in 1..@line.size { @line[i - 1].right == @line[i].left }

// Whoever was dealt the double six goes first.
pub fn Game.new(deal: [Held]) -> Game {
  claim result.held == deal and result.line.is_empty()
  claim deal.has(Held { player: result.turn, tile: Tile { low: 6, high: 6 } })

  opener = deal.first_where(held => held.tile == double_six) else panic("a deal has every tile")
  Game { held: deal, line: [], turn: opener.player }
}

pub fn Game.hand(self, player: Player) -> List<Tile> {
  @held.filter(held => held.player == player).map(held => held.tile)
}

pub fn Game.ends(self) -> Ends? {
  Ends { left: (try @line.first()).left, right: (try @line.last()).right }
}

fn Game.fits(self, tile: Tile, end: End) -> Bool {
  ends = @ends() else return tile == double_six
  tile.has(ends.at(end))
}

fn Game.is_playable(self, tile: Tile) -> Bool { @fits(tile, :left) or @fits(tile, :right) }

fn Game.is_out(self, player: Player) -> Bool { not @held.any(held => held.player == player) }

// This is kept apart from `is_playable`, so that a slip there can't change the claims too.
spec fn can_join(tile: Tile, line: [Ends]) -> Bool {
  if line.is_empty() { return tile.low == 6 and tile.high == 6 }
  (left, right) = (line[0].left, line[line.size - 1].right)
  tile.low == left or tile.high == left or tile.low == right or tile.high == right
}

pub fn Game.is_over(self) -> Bool {
  // The game ends just when someone has no tiles left, or when nobody can play.
  spec is_anyone_out = any player: Player {
    every held in @held { held.player != player }
  }

  spec is_blocked = every held in @held { not can_join(held.tile, @line) }
  claim result == (is_anyone_out or is_blocked)

  Player.all.any(player => @is_out(player)) or not @held.any(held => @is_playable(held.tile))
}

pub fn Game.allows(self, move: Move) -> Bool {
  if @is_over() { return false }
  match move {
    :lay(tile, end) => @held.has(Held { player: @turn, tile }) and @fits(tile, end)
    :pass => not @held.any(held => held.player == @turn and @is_playable(held.tile))
  }
}

pub fn Game.play(edit self, move: Move) {
  claim succeeds == (old self).allows(move)
  claim if fails { identical(self, old self) } else { @turn == (old @turn).next() }

  // Until the game is over, a tile in hand is accepted just if it matches its end. The first has
  // to be the double six.
  spec was = old self
  claim if move is :lay(tile, end) and was.held.has(Held { player: was.turn, tile }) {
    is_match = if was.line.is_empty() {
      tile.low == 6 and tile.high == 6
    } else {
      open = if end == :left { was.line[0].left } else { was.line[was.line.size - 1].right }
      tile.low == open or tile.high == open
    }

    succeeds == (is_match and not was.is_over())
  }

  // Until then, a pass is accepted just if the player has nothing to play. It moves no tile.
  claim if move is :pass {
    is_stuck = every held in was.held {
      held.player != was.turn or not can_join(held.tile, was.line)
    }

    succeeds == (is_stuck and not was.is_over())
  }

  claim if move is :pass { @held == old @held and @line == old @line }

  // A tile comes out of the player's own hand, and that very tile joins the line.
  claim if succeeds and move is :lay(tile, end) {
    mine = Held { player: old @turn, tile }
    laid = if end == :left { @line[0] } else { @line[@line.size - 1] }
    rest = if end == :left { @line[1..] } else { @line[..@line.size - 1] }
    is_permutation(@held + [mine], old @held)
      and Tile(laid.left, laid.right) == tile
      and rest == old @line
  }

  if not @allows(move) { fail IllegalMove {} }
  if move is :lay(tile, end) {
    position = @held.find(Held { player: @turn, tile }) else panic("an allowed tile is held")
    open = @ends()?.at(end) else tile.low
    _ = @held.remove(position)
    match end {
      :left => @line.insert(0, Ends { left: tile.other_half(open), right: open })
      :right => @line.push(Ends { left: open, right: tile.other_half(open) })
    }
  }

  @turn = @turn.next()
}

// The different moves that are open to the player whose turn it is. While both ends show the same
// number it makes no difference where a tile goes, so only the right end is offered.
pub fn Game.choices(self) -> List<Move> {
  if @is_over() { return [] }
  ends_differ = @ends() is some(ends) and ends.left != ends.right
  var moves = List<Move>()
  for tile in @hand(@turn) {
    if ends_differ and @fits(tile, :left) { moves.push(:lay(tile, :left)) }
    if @fits(tile, :right) { moves.push(:lay(tile, :right)) }
  }

  if moves.is_empty() { [:pass] } else { moves }
}

// The game after one of its `choices`.
pub fn Game.after(self, move: Move) -> Game {
  var next = copy self
  next.play(move) catch _ { panic("every choice is legal") }
  next
}

fn Game.pips_held_by_side(self, player: Player) -> Int {
  @held.filter(held => held.player.sides_with(player)).sum(held => held.tile.weight())
}

// Whether this player's side has won a game that's over. A blocked game goes to the side that
// holds fewer pips, and to neither if they hold the same.
pub fn Game.is_won_by(self, player: Player) -> Bool {
  if Player.all.first_where(other => @is_out(other)) is some(out) { return out.sides_with(player) }
  @pips_held_by_side(player) < @pips_held_by_side(player.next())
}

// The winners score every pip that's left in anyone's hand.
pub fn Game.points(self) -> Int { @held.sum(held => held.tile.weight()) }
