// In units of 10, the first two amounts each lose 5 by being rounded down.
expect to_total([15, 25, 30, 30], 10, 10, :to_earlier) == [2, 2, 3, 3]
expect to_total([15, 25, 30, 30], 10, 10, :to_larger) == [1, 3, 3, 3]

// Equal amounts go up in order, whichever the rule.
expect to_total([5, 5, 5, 5], 10, 2, :to_earlier) == [1, 1, 0, 0]
expect to_total([5, 5, 5, 5], 10, 2, :to_larger) == [1, 1, 0, 0]
