// How a number is written for the reader. Each is tied to its word by a space that a line doesn't
// break at.
import ./tape { Reading }

const tie = "\u{a0}"

// A tenth of a centimeter is exact, so the figures that a reader sees add up too.
pub fn centimeters(millimeters: Size) -> Text { "{millimeters / 10}.{millimeters % 10}{tie}cm" }

pub fn inches(length: Reading) -> Text { "{length.tenths / 10}.{length.tenths % 10}{tie}in" }

// As in "29.4 cm (11.6 in)".
pub fn in_both_units(length: Reading) -> Text {
  "{centimeters(length.millimeters)} ({inches(length)})"
}

pub fn mm(millimeters: Int) -> Text { "{millimeters}{tie}mm" }

// As in "1 point" or "56 newtons".
pub fn counted(count: Int, unit: Str) -> Text { count.with_noun(unit).replace(" ", tie) }

// As in "tile 25".
pub fn numbered(word: Str, number: Int) -> Text { "{word}{tie}{number}" }
