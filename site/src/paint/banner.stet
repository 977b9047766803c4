// A swallow-tailed strip with words on it, for a juror's remark or the gold post. Its middle is at
// the origin.
import browser
import ./brush { fill }
import ./letters { Inscription }
import ./strokes { Point }

pub fn draw(pen: CanvasRenderingContext2D, words: Inscription, size: F64, color: Str, ink: Str) {
  half = half_width(words, size)
  end = [Point(half, -15.0), Point(half - 10.0, 0.0), Point(half, 15.0)]
  fill(pen, end.map(corner => Point(-corner.x, -corner.y)) + end, color)
  words.draw(pen, Point(0.0, 0.0), size, ink)
}

pub fn half_width(words: Inscription, size: F64) -> F64 { words.width_at(size) / 2.0 + 20.0 }
