import ../dominoes/tiles { Pips, Tile }

// Each pip is a stroke of no length with round ends.
table pip_marks(pips: Pips) -> Str {
  0    => ""
  1    => "M0 0z"
  2    => "M-9 -9z M9 9z"
  3    => "M-9 -9z M0 0z M9 9z"
  4    => "M-9 -9z M9 -9z M-9 9z M9 9z"
  5    => "M-9 -9z M9 -9z M0 0z M-9 9z M9 9z"
  else => "M-9 -9z M0 -9z M9 -9z M-9 9z M0 9z M9 9z"
}

// A tile 72 long and 36 wide, lying along the x axis with its middle at the origin.
pub view Domino(first: Pips, second: Pips) {
  <g class="inked" style.--line="2">
    <rect x="-35" y="-17" width="70" height="34" rx="5" fill="#fffdf6"/>
    <path d="M0 -12 V12"/>
    <path class="pips" d={pip_marks(first)} transform="translate(-17.5 0)" stroke-width="7"/>
    <path class="pips" d={pip_marks(second)} transform="translate(17.5 0)" stroke-width="7"/>
  </g>
}

// Up to seven tiles, standing in a row.
pub view Hand(tiles: List<Tile>) {
  live label = if tiles.is_empty() {
    "No tiles"
  } else {
    tiles.map(tile => tile.label()).join(", ")
  }

  <svg class="hand" viewBox="0 0 280 74" role="img" aria-label={@label}>
    for i, tile in tiles key tile {
      <g transform="translate({i * 40 + 20} 37) rotate(90)">
        <Domino first={tile.high} second={tile.low}/>
      </g>
    }
  </svg>
}
