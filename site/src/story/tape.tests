import ../testing/answers { billed_inches }

// These are 127 mm apart, or exactly 5 inches, so all four lose the same and the two longest go up.
expect split([14, 395, 268, 141]) == [5, 156, 106, 55]

// Equal rides are on the sign in the order of play.
expect split([1, 1, 1, 1]) == [1, 1, 0, 0]

// All four go up, or none does.
expect split([5, 5, 5, 5]) == [2, 2, 2, 2]
expect split([0, 127, 0, 0]) == [0, 50, 0, 0]

test "any four distances are billed as in the separate model" (a: u8, b: u8, c: u8, d: u8) {
  parts: List<Size> = [a, b, c, d]
  (sign, tenths) = ([0, 1, 2, 3].sorted_by(i => -parts[i]), split(parts))
  expect sign.map(i => "{tenths[i] / 10}.{tenths[i] % 10} in")
    == billed_inches(sign.map(i => parts[i]))
}
