import ./tiles { full_set }

test "the deal is one full set, with seven tiles each" {
  expect deal.size == 28 and full_set.all(tile => deal.any(held => held.tile == tile))
  expect Player.all.all(player => Game(deal).hand(player).size == 7)
}

test "the game runs to a win for Doña Tata and Yesenia" {
  expect turns.map(turn => turn.slam?.tile.label() else "pass").join(" ")
    == "6‑6 6‑5 5‑1 6‑1 6‑0 0‑0 2‑0 2‑2 3‑2 4‑3 4‑1 6‑4 4‑0 1‑1 2‑1 3‑0 3‑1 pass 5‑2 5‑3 pass "
      + "6‑3 1‑0 6‑2 5‑0 5‑4 pass 4‑2"
  end = turns[turns.size - 1].after
  expect end.is_over() and end.is_won_by(:tata) and end.points() == 24
}

test "every move is legal, and no other would have done a point better" {
  set_time_limit(120s)
  var game = Game(deal)
  for turn in turns {
    move = turn.slam.map(slam => Move.lay(slam.tile, slam.end)) else Move.pass
    choices = game.choices()
    if choices.size > 1 {
      outcomes = choices.map(choice => judge.outcome(game, choice))
      expect choices.find(move).map(chosen => outcomes[chosen]) == outcomes.max()
    }

    game.play(move)
  }
}

// These come from a separate solver, which searched the whole tree.
test "the plays have the quality that a full search gives them" {
  expect slams.filter_map(slam => slam.quality)
    == [36, 10, 104, 46, 0, 102, 70, 86, 13, 16, 16, 1, 0]
}

test "the opening is the hardest slam, and the last tile is the gentlest" {
  expect slams.max_by(slam => slam.force)?.number == 1 and slams[0].force == 366
  expect slams.min_by(slam => slam.force)?.number == 25 and slams[24].force == 21
}
