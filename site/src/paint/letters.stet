// The sign painter's alphabet. It has only capitals, and each is a few strokes of the brush.
import browser
import ./brush { placed }
import ./strokes { Point, lines_of, ribbon, scatter }

pub const letter_height = 30.0

const letter_gap = 7.2
const space_width = 9.0

// `outline` is an SVG path, so the canvas and the page's headings can both use it.
type Glyph { outline: Text, width: F64 }

pub data Letter { outline: Text, at: Point }

pub data Inscription { letters: List<Letter>, width: F64 }

const sketches = """
  A 0,30 11,0 | 11,0 22,30 | 4,21 19,18
  B 1,0 1,30 | 1,1 ~28,5 4,14 | 4,14 ~32,22 1,29
  C 19,3 ~0,-4 0,15 ~0,35 20,26
  D 1,0 1,30 | 1,1 ~20,4 20,16 ~19,27 1,29
  E 1,0 1,30 | 1,2 17,0 | 1,15 14,14 | 1,29 18,28
  F 1,0 1,31 | 1,2 17,0 | 1,16 14,14
  G 19,3 ~0,-4 0,15 ~0,34 20,27 | 11,17 21,16 | 20,16 20,31
  H 1,0 1,31 | 19,0 19,31 | 1,16 19,14
  I 2,0 2,31
  J 11,0 11,20 ~11,35 -1,27
  K 1,0 1,31 | 18,0 2,16 | 4,14 20,31
  L 1,0 1,30 | 1,29 17,28
  M 3,0 0,31 | 3,0 14,22 | 25,0 14,22 | 25,0 28,31
  N 1,0 1,31 | 1,0 19,30 | 19,0 19,30
  O 11,1 ~0,2 0,15 ~0,29 13,29 | 10,1 ~23,1 23,15 ~23,28 10,29
  P 1,0 1,31 | 1,1 ~34,7 1,19
  Q 11,1 ~0,2 0,15 ~0,29 13,29 | 10,1 ~23,1 23,15 ~23,28 10,29 | 13,21 25,34
  R 1,0 1,31 | 1,1 ~32,6 2,17 | 6,16 20,31
  S 16,1 ~-10,5 8,14 ~29,26 0,30
  T 0,2 22,0 | 11,1 11,31
  U 1,0 1,18 ~1,30 12,29 | 20,0 20,18 ~20,29 9,29
  V 0,0 11,30 | 22,0 11,30
  W 0,0 7,30 | 15,8 7,30 | 15,8 23,30 | 30,0 23,30
  X 0,0 20,31 | 19,0 0,31
  Y 0,0 10,16 | 21,0 10,16 | 10,15 10,31
  Z 1,2 19,1 | 19,1 1,29 | 1,29 20,28
  . 1,26 2,31
  , 3,26 0,35
  ' 3,-1 1,9
  ! 2,0 2,21 | 2,26 2,31
  ? 0,3 ~24,-3 8,15 7,21 | 7,26 7,31
  """

const alphabet: Map<u8, Glyph> = Map.of(sketches.lines(), line => (line[0], glyph(line[2..])))

fn glyph(sketch: Str) -> Glyph {
  lines = lines_of(sketch)
  corners = lines.map(line => ribbon(line, 5.0).map(at => "{at.x.to_fixed(1)} {at.y.to_fixed(1)}"))
  Glyph {
    outline: corners.map(stroke => "M{stroke.join(" ")}Z").join(""),
    width: lines.flat_map(line => line.map(at => at.x)).max() else 0.0,
  }
}

// Sets the letters side by side, each a little off the line. Anything else is left as a space.
pub fn inscribe(text: Str) -> Inscription {
  var letters = List<Letter>(), x = 0.0
  for i, byte in text.upper_ascii().bytes {
    found = alphabet.get(byte)
    if found is some(shape) {
      letters.push(Letter { outline: shape.outline, at: Point(x, scatter(i + byte) * 2.0 - 1.0) })
    }

    x += (found?.width else space_width) + letter_gap
  }

  Inscription { letters, width: max(x - letter_gap, 0.0) }
}

// Writes with the middle of the text at `middle`. With an `edge`, it can be read over anything.
pub fn Inscription.draw(
  self,
  pen: CanvasRenderingContext2D,
  middle: Point,
  size: F64,
  color: Str,
  edge: Str? = none,
) {
  path = Path2D()
  for letter in @letters {
    (x, y) = (letter.at.x - @width / 2.0, letter.at.y - letter_height / 2.0)
    path.add_path(Path2D(letter.outline), e: x, f: y)
  }

  placed(pen, middle, scale: size / letter_height, () => {
    if edge is some(edge_color) {
      pen.stroke_style = edge_color
      pen.line_width = 7
      pen.line_join = :round
      pen.stroke(path)
    }

    pen.fill_style = color
    pen.fill(path)
  })
}

pub fn Inscription.width_at(self, size: F64) -> F64 { @width * size / letter_height }
