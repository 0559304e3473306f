// Handwriting for the chalkboard. Each letter is a stroke, so it can be written before your eyes.

const letter_gap = 2.4

// A letter is ten units tall.
data Glyph { width: F64, strokes: Text }
data Letter { x: F64, strokes: Text }

fn drawn(width: F64, strokes: Str) -> Glyph { Glyph { width, strokes } }

table glyph(letter: Char) -> Glyph {
  'A'  => drawn(7.0, "M0 10L3.6 0L7 10M1 6.8L6.3 6.2")
  'B'  => drawn(6.0, "M.3 10L.5 0C7 -.5 6.5 4.5 1.5 4.7C8 4.5 7 10.4 0 10")
  'C'  => drawn(6.5, "M6.2 1.3C3 -2 -.5 2 .1 6C.6 10.5 4.5 11 6.5 8.5")
  'D'  => drawn(6.5, "M.6 0L.4 10C8.5 10 8.5 -.2 0 .1")
  'E'  => drawn(5.5, "M5.4 0L.3 .3L.2 10L5.6 9.7M.3 5L4.4 4.7")
  'é'  => drawn(5.5, "M5.4 0L.3 .3L.2 10L5.6 9.7M.3 5L4.4 4.7M2.4 -2.2L4.4 -3.4")
  'F'  => drawn(5.2, "M5.4 0L.4 .3L.2 10M.3 5L4.3 4.7")
  'G'  => drawn(7.0, "M6.2 1.2C3 -2 -.5 2 .1 6C.6 11.5 7 11 6.8 5.6L3.8 5.8")
  'H'  => drawn(6.2, "M.3 0L.1 10M6.1 0L6 10M0 5.3L6.2 4.8")
  'I'  => drawn(1.0, "M.6 0L.4 10")
  'K'  => drawn(6.0, "M.3 0L.2 10M5.6 0L.5 5.4L6 10")
  'L'  => drawn(5.0, "M.4 0L.2 10L5.2 9.7")
  'M'  => drawn(8.4, "M0 10L.9 0L4.2 7L7.6 0L8.4 10")
  'N'  => drawn(6.5, "M.1 10L.4 0L6.2 10L6.4 0")
  'O'  => drawn(7.4, "M4 0C-1 0 -1.4 10 3.5 10C8.6 10 8.6 0 3 .4")
  'P'  => drawn(5.8, "M.3 10L.5 .1C7.6 -.8 7.6 6.2 .5 5.8")
  'Q'  => drawn(7.6, "M4 0C-1 0 -1.4 10 3.5 10C8.6 10 8.6 0 3 .4M4.2 7L7.8 11")
  'R'  => drawn(6.0, "M.2 10L.4 .1C7.4 -.8 7.2 5.6 1 5.3L6 10")
  'S'  => drawn(5.8, "M5.4 1C1.5 -1.8 -2 3 2.8 4.8C8.4 7 4.5 12.2 0 8.8")
  'T'  => drawn(6.6, "M0 .4L6.8 0M3.4 .3L3.2 10")
  'U'  => drawn(6.4, "M.3 0C-.4 8 1 10 3.2 10C5.6 10 6.6 8 6.3 0")
  'V'  => drawn(6.8, "M0 0L3.3 10L6.8 0")
  'W'  => drawn(9.6, "M0 0L2.3 10L4.8 2.6L7.2 10L9.6 0")
  'Y'  => drawn(6.4, "M0 0L3.2 5.2L6.4 0M3.2 5.2L3 10")
  ' '  => drawn(2.4, "")
  else => panic("there's no chalk letter {letter}")
}

// Returns the letters, and their width in all.
fn lay_out(text: Str) -> (List<Letter>, F64) {
  var letters = List<Letter>(), x = 0.0
  for character in text.upper_ascii().chars {
    shape = glyph(character)
    letters.push(Letter { x, strokes: shape.strokes })
    x += shape.width + letter_gap
  }

  (letters, x)
}

pub view Chalked(text: Str) {
  (letters, width) = lay_out(text)

  <span class="sr-only">{text}</span>
  <svg key={text} viewBox="-1 -1.5 {width} 13" style.width="{width / 13.0}em" aria-hidden="true">
    for i, letter in letters key i {
      wobble = F64(i * 7 % 5 - 2)
      <path
        d={letter.strokes}
        pathLength="1"
        transform="translate({letter.x} {wobble * 0.12}) rotate({wobble * 0.9})"
        style.animation-delay="{i * 45}ms"
      />
    }
  </svg>
}
