// The four neighbors, in the order of play, which runs counterclockwise.

pub table Player | label: Str {
  tata           | "Doña Tata"
  ramon          | "Ramón"
  yesenia        | "Yesenia"
  fello          | "Don Fello"
}

pub fn Player.next(self) -> Player {
  claim Int(result) == (Int(self) + 1) % 4

  match self {
    :tata => :ramon
    :ramon => :yesenia
    :yesenia => :fello
    :fello => :tata
  }
}

// Partners sit across from each other.
pub fn Player.partner(self) -> Player { @next().next() }

pub fn Player.sides_with(self, other: Player) -> Bool { other == self or other == @partner() }

claim every player: Player { not player.sides_with(player.next()) }

claim every player: Player {
  player.partner() != player and player.partner().partner() == player
}
