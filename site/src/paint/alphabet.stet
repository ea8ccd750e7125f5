// A sign painter's capitals, drawn for this page. Each is the path of the brush, from the top of
// the letter at 0 to the baseline at 100.

pub data Glyph { width: Int, strokes: Text }

// A character that the painter doesn't know has no glyph.
pub fn glyph(letter: Char) -> Glyph? {
  (base, mark) = decomposed(letter)
  (width, strokes) = try capital(base)
  Glyph { width, strokes: "{strokes}{mark}" }
}

const acute = " M30 -24 L46 -36"

table decomposed(letter: Char) -> (Char, Str) {
  'Á' or 'á' => ('A', acute)
  'É' or 'é' => ('E', acute)
  'Í' or 'í' => ('I', " M6 -24 L22 -36")
  'Ó' or 'ó' => ('O', acute)
  'Ú' or 'ú' => ('U', acute)
  'Ñ' or 'ñ' => ('N', " M10 -26 Q20 -36 30 -29 Q40 -22 50 -32")
  '\u{a0}'   => (' ', "")
  else       => (letter, "")
}

table capital(letter: Char) -> (Int, Str)? {
  'A'  => (64, "M0 100 Q14 46 33 0 Q50 48 64 100 M8 72 Q32 66 56 67")
  'B'  => (54, "M3 100 L4 2 C60 -8 58 42 16 47 C68 42 68 106 3 99")
  'C'  => (54, "M52 12 C26 -16 0 16 0 54 C0 100 30 110 54 88")
  'D'  => (58, "M4 2 L3 100 C72 102 80 -6 0 2")
  'E'  => (48, "M48 0 L4 3 Q0 52 2 100 L48 97 M4 51 L40 48")
  'F'  => (46, "M48 0 L4 3 Q1 52 2 100 M4 53 L38 50")
  'G'  => (60, "M54 11 C28 -15 0 16 0 54 C0 116 62 112 59 58 L35 60")
  'H'  => (56, "M3 0 L1 100 M55 0 L54 100 M2 54 Q28 48 54 49")
  'I'  => (8, "M5 0 Q2 50 3 100")
  'J'  => (44, "M43 0 L43 66 C43 110 4 106 0 76")
  'K'  => (54, "M3 0 L2 100 M52 0 Q32 34 4 56 M22 42 Q36 76 55 100")
  'L'  => (44, "M4 0 Q0 52 2 100 Q24 96 45 97")
  'M'  => (78, "M0 100 Q2 48 9 0 L39 68 L69 0 Q76 48 78 100")
  'N'  => (58, "M1 100 L3 0 Q26 56 55 100 L58 0")
  'O'  => (64, "M34 0 C-8 0 -14 100 30 100 C72 100 78 0 34 0")
  'P'  => (52, "M3 100 L4 2 C68 -10 70 62 6 60")
  'Q'  => (66, "M34 0 C-8 0 -14 100 30 100 C72 100 78 0 34 0 M38 74 Q50 100 68 108")
  'R'  => (55, "M2 100 L4 2 C66 -10 66 54 8 55 M26 56 Q38 80 56 100")
  'S'  => (52, "M48 9 C10 -16 -16 30 24 47 C74 66 44 120 0 90")
  'T'  => (58, "M0 4 Q28 0 60 0 M30 3 L28 100")
  'U'  => (56, "M2 0 L1 62 C1 113 55 113 55 62 L56 0")
  'V'  => (60, "M0 0 Q12 54 29 100 Q48 52 61 0")
  'W'  => (88, "M0 0 Q6 54 19 100 L44 28 L67 100 Q82 52 89 0")
  'X'  => (56, "M2 0 Q24 52 56 100 M55 0 Q30 52 0 100")
  'Y'  => (58, "M0 0 Q10 32 28 56 Q48 30 59 0 M28 56 L27 100")
  'Z'  => (54, "M3 3 L52 0 L1 100 L54 97")
  '0'  => (54, "M28 0 C-7 0 -11 100 26 100 C61 100 65 0 28 0")
  '1'  => (28, "M0 20 Q14 12 25 0 L24 100")
  '2'  => (52, "M3 18 C20 -14 66 0 44 42 Q28 70 1 100 L52 97")
  '3'  => (52, "M4 9 C50 -18 64 40 22 46 C72 48 52 122 0 91")
  '4'  => (58, "M43 100 L44 0 L0 72 L59 70")
  '5'  => (52, "M48 0 L10 2 L5 44 C72 24 60 124 0 92")
  '6'  => (54, "M44 1 C-8 4 -12 100 27 100 C66 100 62 24 4 56")
  '7'  => (50, "M0 3 L51 0 Q26 48 17 100")
  '8'  => (54, "M27 46 C-6 30 4 0 28 0 C54 0 58 32 27 46 C-12 62 -4 100 26 100 C58 100 66 62 27 46")
  '9'  => (54, "M10 99 C62 96 66 0 27 0 C-12 0 -8 76 50 44")
  '?'  => (48, "M1 16 C18 -16 68 4 40 38 Q22 52 22 64 M21 98 L21 99")
  '!'  => (10, "M7 0 L5 64 M4 98 L4 99")
  '¡'  => (10, "M7 1 L7 2 M5 36 L4 100")
  '.'  => (6, "M3 98 L3 99")
  '%'  => (72, "M62 0 L10 100 M8 12 L7 28 M65 72 L64 88")
  ' '  => (18, "")
  else => none
}
