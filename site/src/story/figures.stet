// How a number is written for the reader. Each is tied to its word by a space that a line doesn't
// break at.

const tie = "\u{a0}"

// A tenth of a centimeter is exact, so the figures that a reader sees add up too.
pub fn centimeters(millimeters: Size) -> Text { "{millimeters / 10}.{millimeters % 10}{tie}cm" }

fn tenths_of_an_inch(millimeters: Size) -> Size {
  // An inch is 25.4 mm, and this is less than half a tenth out, so there's never a tie to break.
  claim -127 < 254 * result - 100 * millimeters < 127

  (100 * millimeters + 127) / 254
}

// Someone who moved the cup less is never given more inches.
claim every shorter: Size, longer: Size {
  shorter > longer or tenths_of_an_inch(shorter) <= tenths_of_an_inch(longer)
}

pub fn inches(millimeters: Size) -> Text {
  tenths = tenths_of_an_inch(millimeters)
  "{tenths / 10}.{tenths % 10}{tie}in"
}

// As in "29.4 cm (11.6 in)".
pub fn in_both_units(millimeters: Size) -> Text {
  "{centimeters(millimeters)} ({inches(millimeters)})"
}

pub fn mm(millimeters: Int) -> Text { "{millimeters}{tie}mm" }

// As in "1 point" or "56 newtons".
pub fn counted(count: Int, unit: Str) -> Text { count.with_noun(unit).replace(" ", tie) }

// As in "tile 25".
pub fn numbered(word: Str, number: Int) -> Text { "{word}{tie}{number}" }
