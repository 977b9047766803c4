// A bristle brush. Its work is too slow to do in every frame, so it's done once, on sheets.
import browser
import math { tau }
import random { Rng }
import ./colors
import ./strokes { Point, lines_of, mix, ribbon }

// A finished painting, and the part of the picture that it covers.
pub type Sheet { canvas: HTMLCanvasElement, area: Area }

pub data Area { x: F64, y: F64, width: F64, height: F64 }

pub type Brush { pub readonly pen: CanvasRenderingContext2D, hand: Rng }

// `sharpness` is how many of the sheet's pixels there are across each of the picture's.
pub fn paint_sheet(area: Area, sharpness: F64, paint: fn(edit Brush)) -> Sheet {
  canvas = document.create_element("canvas")
  canvas.width = area.width * sharpness
  canvas.height = area.height * sharpness
  if canvas.get_context("2d") is some(pen) {
    pen.scale(sharpness, sharpness)
    pen.translate(-area.x, -area.y)
    pen.line_cap = :round
    var brush = Brush { pen, hand: random.new(399) }
    paint(edit brush)
  }

  Sheet { canvas, area }
}

pub fn Sheet.draw(self, pen: CanvasRenderingContext2D) {
  pen.draw_image(@canvas, @area.x, @area.y, @area.width, @area.height)
}

// Draws with the origin moved to `at`, and then puts the pen back as it was.
pub fn placed(
  pen: CanvasRenderingContext2D,
  at: Point,
  scale: F64 = 1.0,
  turn: F64 = 0.0,
  draw: fn(),
) {
  pen.save()
  pen.translate(at.x, at.y)
  pen.rotate(turn)
  pen.scale(scale, scale)
  draw()
  pen.restore()
}

pub fn faded(pen: CanvasRenderingContext2D, opacity: F64, draw: fn()) {
  if opacity <= 0.0 { return }
  pen.save()
  pen.global_alpha = pen.global_alpha * min(opacity, 1.0)
  draw()
  pen.restore()
}

pub fn follow(pen: CanvasRenderingContext2D, points: [Point]) {
  pen.begin_path()
  for point in points { pen.line_to(point.x, point.y) }
}

pub fn fill(pen: CanvasRenderingContext2D, outline: [Point], color: Str) {
  follow(pen, outline)
  pen.fill_style = color
  pen.fill()
}

// An even line, which is quick enough for things that move.
pub fn rule(pen: CanvasRenderingContext2D, line: [Point], color: Str, width: F64) {
  follow(pen, line)
  pen.stroke_style = color
  pen.line_width = width
  pen.line_cap = :round
  pen.line_join = :round
  pen.stroke()
}

// With a `squash` under 1, the dot is flattened.
pub fn dot(pen: CanvasRenderingContext2D, at: Point, radius: F64, color: Str, squash: F64 = 1.0) {
  pen.save()
  pen.translate(at.x, at.y)
  pen.scale(1, squash)
  pen.begin_path()
  pen.arc(0, 0, radius, 0, tau)
  pen.fill_style = color
  pen.fill()
  pen.restore()
}

pub fn Brush.between(edit self, low: F64, high: F64) -> F64 { mix(low, high, @hand.float()) }

pub fn Brush.somewhere(edit self, area: Area) -> Point {
  Point(area.x + @between(0.0, area.width), area.y + @between(0.0, area.height))
}

pub fn Brush.line(edit self, sketch: Str, color: Str, width: F64) {
  for line in lines_of(sketch) { fill(@pen, ribbon(@unsteady(line), width), color) }
}

// Fills each shape of a sketch, and leaves the marks of the bristles in it.
pub fn Brush.wash(edit self, sketch: Str, color: Str) {
  for outline in lines_of(sketch) {
    fill(@pen, @unsteady(outline), color)
    @pen.save()
    @pen.clip()
    @streak(area_around(outline))
    @pen.restore()
  }
}

// A wash with a line round it.
pub fn Brush.shape(edit self, sketch: Str, color: Str, ink: Str = colors.soot) {
  @wash(sketch, color)
  @line(sketch, ink, 2.4)
}

// The sketch of a rectangle.
pub fn block(x: F64, y: F64, width: F64, height: F64) -> Text {
  "{x},{y} {x + width},{y} {x + width},{y + height} {x},{y + height} {x},{y}"
}

// The sketch of a circle, as round as a hand would make it.
pub fn disc(x: F64, y: F64, radius: F64) -> Text {
  List
    .filled_by(17, step => {
      angle = (F64(step) * 22.5).to_radians()
      (mark, out) = if step % 2 == 0 { ("", radius) } else { ("~", radius * 1.08) }
      "{mark}{(x + angle.cos() * out).to_fixed(1)},{(y + angle.sin() * out).to_fixed(1)}"
    })
    .join(" ")
}

// One sweep of a nearly dry brush, in which each bristle leaves its own line.
pub fn Brush.sweep(edit self, from: Point, length: F64, width: F64, color: Str) {
  (bow, slope) = (@between(-0.07, 0.04) * length, @between(-0.04, 0.04) * length)
  @pen.stroke_style = color
  @pen.line_width = @between(1.5, 3.5)
  @pen.begin_path()
  for _ in 0..7 {
    (x, y) = (from.x + @between(0.0, length * 0.2), from.y + @between(0.0, width))
    end = x + length * @between(0.7, 1.0)
    @pen.move_to(x, y)
    @pen.quadratic_curve_to(x + length / 2.0, y + bow, end, y + slope)
  }

  @pen.stroke()
}

fn Brush.unsteady(edit self, line: [Point]) -> List<Point> {
  var shaken = List<Point>()
  for point in line {
    shaken.push(Point(point.x + @between(-0.45, 0.45), point.y + @between(-0.45, 0.45)))
  }

  shaken
}

// The brush goes the long way across an area.
fn Brush.streak(edit self, area: Area) {
  for count in 0..(area.width * area.height / 70.0).to_int_clamped(4, 420) {
    at = @somewhere(area)
    (long, short) = (@between(6.0, 30.0), @between(-2.5, 2.5))
    (dx, dy) = if area.width > area.height { (long, short) } else { (short, long) }
    color = if count % 2 == 0 { "#fff3d80d" } else { "#140a1412" }
    rule(
      @pen,
      [Point(at.x - dx, at.y - dy), Point(at.x + dx, at.y + dy)],
      color,
      @between(0.8, 4.5),
    )
  }
}

fn area_around(points: [Point]) -> Area {
  (xs, ys) = (points.map(point => point.x), points.map(point => point.y))
  (x, y) = (xs.min() else 0.0, ys.min() else 0.0)
  Area { x, y, width: (xs.max() else x) - x, height: (ys.max() else y) - y }
}
