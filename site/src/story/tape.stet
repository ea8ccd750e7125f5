// Don Fello's tape, which reads in tenths of an inch.
import ./rounding

// A tenth of an inch and a millimeter, both in hundredths of a millimeter.
const tenth = 254
const millimeter = 100

// A share's inches depend on the other shares, so they go along with its millimeters.
pub data Reading { millimeters: Size, tenths: Size }

pub fn nearest_tenth(millimeters: Size) -> Size {
  // This is less than half a tenth out, so there's never a tie to break.
  claim -tenth < 2 * (tenth * result - millimeter * millimeters) < tenth

  (millimeter * millimeters + tenth / 2) / tenth
}

// A shorter journey is never given more inches.
claim every shorter: Size, longer: Size {
  shorter > longer or nearest_tenth(shorter) <= nearest_tenth(longer)
}

// The tenths in each of a journey's four parts. Unlike a spare percentage point, a spare tenth goes
// to the longer part in a tie.
pub fn split(parts: [Size]) -> List<Int> {
  require parts.size == 4
  claim result.size == 4 and result.sum() == nearest_tenth(parts.sum())
  claim every i in 0..4 { -tenth < tenth * result[i] - millimeter * parts[i] < tenth }

  // Moving a tenth from one part to another would be less exact, or break a tie the wrong way.
  claim every i in 0..4 {
    every j in 0..4 {
      lost_more = millimeter * (parts[i] - parts[j]) - tenth * (result[i] - result[j])
      is_first = parts[i] > parts[j] or (parts[i] == parts[j] and i < j)
      lost_more < tenth or (lost_more == tenth and not is_first)
    }
  }

  amounts: List<Size> = List.filled_by(4, i => millimeter * parts[i])
  rounding.to_total(amounts, tenth, nearest_tenth(parts.sum()), :to_larger)
}
