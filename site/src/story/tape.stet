// Don Fello's tape, which reads in tenths of an inch. An inch is 25.4 mm, so in hundredths of a
// millimeter a tenth is 254.

// A share's inches depend on the other shares, so they go along with its millimeters.
pub data Reading { millimeters: Size, tenths: Size }

pub fn nearest_tenth(millimeters: Size) -> Size {
  // This is less than half a tenth out, so there's never a tie to break.
  claim -127 < 254 * result - 100 * millimeters < 127

  (100 * millimeters + 127) / 254
}

// A shorter journey is never given more inches.
claim every shorter: Size, longer: Size {
  shorter > longer or nearest_tenth(shorter) <= nearest_tenth(longer)
}

// The tenths in each of a journey's four parts. Each is rounded down, and then those that lost
// most are rounded up until they add up. A tie goes to the longer part, and then to the earlier.
pub fn split(parts: [Size]) -> List<Int> {
  require parts.size == 4
  claim result.size == 4 and result.sum() == nearest_tenth(parts.sum())
  claim every i in 0..4 { -254 < 254 * result[i] - 100 * parts[i] < 254 }

  // Moving a tenth from one part to another would be less exact, or break a tie the wrong way.
  claim every i in 0..4 {
    every j in 0..4 {
      (lost, other_lost) = (100 * parts[i] - 254 * result[i], 100 * parts[j] - 254 * result[j])
      is_first = parts[i] > parts[j] or (parts[i] == parts[j] and i < j)
      lost - other_lost < 254 or (lost - other_lost == 254 and not is_first)
    }
  }

  var tenths = List.filled_by(4, i => 100 * parts[i] / 254)
  for _ in tenths.sum()..nearest_tenth(parts.sum()) {
    neediest = [0, 1, 2, 3].max_by(i => (100 * parts[i] - 254 * tenths[i], parts[i]))
      else panic("there are four parts")
    tenths[neediest] += 1
  }

  tenths
}
