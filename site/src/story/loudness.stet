// How hard a slam is, as its card tells it and as it bursts out over the table.

pub table Loudness | verb: Str       | noise: Str {
  faint            | "eases in"      | "tic"
  soft             | "sets down"     | "toc"
  sharp            | "raps down"     | "¡tac!"
  loud             | "slaps down"    | "¡plaf!"
  thunderous       | "thunders down" | "¡pum!"
}

// `force` is in newtons.
pub table loudness_of(force: Int) -> Loudness {
  0..=29    => :faint
  30..=74   => :soft
  75..=119  => :sharp
  120..=219 => :loud
  else      => :thunderous
}
