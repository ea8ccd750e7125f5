// Paints words with the alphabet's brush strokes.
import ./alphabet

const letter_gap = 31

data Letter { strokes: Text, left: Int }
data Line { letters: List<Letter>, width: Int }

fn set_line(words: Str) -> Line {
  var letters = List<Letter>(), left = 0
  for character in words.upper_ascii().chars {
    glyph = alphabet.glyph(character) else panic("the alphabet lacks a letter")
    letters.push(Letter { strokes: glyph.strokes, left })
    left += glyph.width + letter_gap
  }

  Line { letters, width: left - letter_gap }
}

// No two neighboring letters sit quite level, as they wouldn't on a wall.
view Strokes(line: Line) {
  for i, letter in line.letters key i {
    <path
      d={letter.strokes}
      transform="translate({letter.left} {i * 7 % 5 - 2}) rotate({i * 5 % 3 - 1})"
    />
  }
}

view Coats(line: Line) {
  <g class="coats" transform="skewX(-7)">
    <g class="shade" transform="translate(7 8)"><Strokes line={line}/></g>
    <g class="face"><Strokes line={line}/></g>
  </g>
}

// Words in a drawing, centered on x and y. `size` is the height of a capital.
pub view Painted(words: Str, x: F64, y: F64, size: F64, face: Literal, shade: Literal = "none") {
  live line = set_line(words)

  <g
    data-words={words}
    style.--face={face}
    style.--shade={shade}
    transform="translate({x} {y}) scale({size / 100.0}) translate({-@line.width / 2} -50)"
  >
    <Coats line={@line}/>
  </g>
}

// Words in the page's text, which wrap like any others. They take their size from the font, and
// their colors from --face and --shade.
pub view Lettered(words: Str) {
  <span class="sr-only">{words}</span>
  <span class="lettered" aria-hidden="true">
    for i, word in words.split(' ').list() key i {
      line = set_line(word)
      <svg viewBox="-26 -22 {line.width + 50} 150" style.width="{F64(line.width + 50) / 130.0}em">
        <Coats line={line}/>
      </svg>
    }
  </span>
}
