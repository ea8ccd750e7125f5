// The tiles of a double-six set.

pub type Pips = Int where 0 <= it <= 6

pub data Tile { low: Pips, high: Pips } where low <= high

pub const double_six = Tile { low: 6, high: 6 }
pub const full_set: List<Tile> = every_tile()

fn every_tile() -> List<Tile> {
  var tiles = List<Tile>()
  for low in 0..=6 {
    for high in low..=6 { tiles.push(Tile(low, high)) }
  }

  tiles
}

// The halves may be given in either order.
pub fn Tile.new(a: Pips, b: Pips) -> Tile { Tile { low: min(a, b), high: max(a, b) } }

pub fn Tile.has(self, pips: Pips) -> Bool { @low == pips or @high == pips }

pub fn Tile.is_double(self) -> Bool { @low == @high }

pub fn Tile.weight(self) -> Int { @low + @high }

// The half that's left open when the half with `pips` is matched.
pub fn Tile.other_half(self, pips: Pips) -> Pips {
  if @low == pips { @high } else { @low }
}

// The hyphen is the kind that a line doesn't break at.
pub fn Tile.label(self) -> Text { "{@high}‑{@low}" }
