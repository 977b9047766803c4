// The geometry of a brush stroke.

pub data Point { x: F64, y: F64 }

pub fn Point.new(x: F64, y: F64) -> Point { Point { x, y } }

pub fn mix(from: F64, to: F64, part: F64) -> F64 { from + (to - from) * part }

// Goes from 0 to 1 as `part` does, but starts and ends gently.
pub fn smooth(part: F64) -> F64 {
  t = part.clamp(0.0, 1.0)
  t * t * (3.0 - 2.0 * t)
}

// A number from 0 to 1 that looks random, and is always the same for the same `seed`.
pub fn scatter(seed: Int) -> F64 {
  ((F64(seed % 5003) * 12.9898).sin() * 43758.5).floor_mod(1.0)
}

pub fn Point.toward(self, other: Point, part: F64) -> Point {
  Point(mix(@x, other.x, part), mix(@y, other.y, part))
}

fn Point.distance(self, other: Point) -> F64 { (other.x - @x).hypot(other.y - @y) }

// Reads a sketch, and returns each of its lines as closely spaced points. A sketch is lines with
// "|" between them, and a line is points such as "3,-4". A point with "~" before it isn't on the
// line, and only bends it.
pub fn lines_of(sketch: Str) -> List<List<Point>> { sketch.split('|').list().map(read_line) }

fn read_line(text: Str) -> List<Point> {
  var points = List<Point>()
  var bend: Point? = none
  for word in text.words() {
    if word.strip_prefix("~") is some(rest) {
      bend = read_point(rest)
      continue
    }

    to = read_point(word)
    if points.last() is some(from) {
      points.append(curve(from, bend.take() else from.toward(to, 0.5), to))
    } else {
      points.push(to)
    }
  }

  points
}

fn read_point(text: Str) -> Point {
  (x, y) = text.cut(',')
  Point(read_number(x), read_number(y else ""))
}

fn read_number(text: Str) -> F64 { text.to_float() else panic("a sketch has a bad number") }

fn curve(from: Point, bend: Point, to: Point) -> List<Point> {
  steps = ((from.distance(bend) + bend.distance(to)) / 6.0).to_int_clamped(3, 60)
  List.filled_by(steps, step => {
    part = F64(step + 1) / F64(steps)
    from.toward(bend, part).toward(bend.toward(to, part), part)
  })
}

// The outline of the mark that a brush leaves along a line. It lands heavily, and lifts away thin.
pub fn ribbon(line: [Point], width: F64) -> List<Point> {
  var left = List<Point>(), right = List<Point>()
  for i, point in line {
    (before, after) = (line[max(i - 1, 0)], line[min(i + 1, line.size - 1)])
    heading = (after.y - before.y).atan2(after.x - before.x)
    pressure = 0.45 + 0.55 * (0.8 + 2.3 * F64(i) / F64(line.size)).sin()
    half = width * (pressure + 0.16 * scatter(i + line.size)) / 2.0
    left.push(Point(point.x + heading.sin() * half, point.y - heading.cos() * half))
    right.push(Point(point.x - heading.sin() * half, point.y + heading.cos() * half))
  }

  left + right.reversed()
}

expect lines_of("0,0 9,0 | 1,2")
  == [[Point(0.0, 0.0), Point(3.0, 0.0), Point(6.0, 0.0), Point(9.0, 0.0)], [Point(1.0, 2.0)]]

expect lines_of("0,0 ~12,0 12,12")[0][2] == Point(9.0, 3.0)
