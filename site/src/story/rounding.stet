// Rounds four shares so that they still add up, as the percentages and the inches both have to.

// Which share is rounded up, out of two that would lose the same by being rounded down. If they're
// also the same size, it's the earlier either way.
pub type Tie = to_earlier | to_larger

// Gives each amount in whole units, which come to `total`. Each is rounded down, and then those
// that lost most are rounded up.
pub fn to_total(amounts: [Size], unit: Size, total: Int, tie: Tie) -> List<Int> {
  require amounts.size == 4
  require -unit < unit * total - amounts.sum() < unit
  claim result.size == 4 and result.sum() == total
  claim every i in 0..4 { -unit < unit * result[i] - amounts[i] < unit }

  // Moving a unit from one share to another would be less exact, or break a tie the wrong way.
  claim every i in 0..4 {
    every j in 0..4 {
      (lost, other_lost) = (amounts[i] - unit * result[i], amounts[j] - unit * result[j])
      is_by_size = tie == :to_larger and amounts[i] != amounts[j]
      is_first = if is_by_size { amounts[i] > amounts[j] } else { i < j }
      lost - other_lost < unit or (lost - other_lost == unit and not is_first)
    }
  }

  var rounded = List.filled_by(4, i => amounts[i] / unit)
  var losses = List.filled_by(4, i => amounts[i] % unit)
  for given in rounded.sum()..total {
    invariant rounded.sum() == given and losses.sum() == amounts.sum() - unit * given
    invariant every i in 0..4 {
      losses[i] == amounts[i] - unit * rounded[i] and -unit < losses[i] < unit
    }

    // Of those that are level on both counts, `max_by` gives the earliest.
    neediest = [0, 1, 2, 3].max_by(i => (losses[i], if tie == :to_larger { amounts[i] } else { 0 }))
      else panic("there are four shares")
    rounded[neediest] += 1
    losses[neediest] -= unit
  }

  rounded
}
