// Don Fello's tape, which reads in tenths of an inch. An inch is 25.4 mm, so in hundredths of a
// millimeter a tenth is 254.

// A share's inches depend on the other shares, so they go along with its millimeters.
pub data Reading { millimeters: Size, tenths: Size }

pub fn nearest_tenth(millimeters: Size) -> Size {
  // This is less than half a tenth out, so there's never a tie to break.
  claim -127 < 254 * result - 100 * millimeters < 127

  (100 * millimeters + 127) / 254
}

// A shorter journey is never given more inches.
claim every shorter: Size, longer: Size {
  shorter > longer or nearest_tenth(shorter) <= nearest_tenth(longer)
}

// The tenths in each of a journey's four parts.
pub fn split(parts: [Size]) -> List<Size> {
  require parts.size == 4
  claim result.size == 4

  parts.map(part => nearest_tenth(part))
}
