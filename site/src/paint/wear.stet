// What the years have done to the boards.
import browser
import ./brush { Area, Brush, dot, fill, rule }
import ./colors
import ./layout { height, width }
import ./strokes { Point }

const planks = 7
const plank_height = height / F64(planks)

// This goes over everything else, so that even what moves seems to be painted on the wood. Its
// flakes are small, so they never hide a cup.
pub fn paint(edit brush: Brush) {
  for plank in 0..planks {
    top = F64(plank) * plank_height
    area = Area { x: -100.0, y: top, width: width + 100.0, height: plank_height }
    paint_grain(edit brush, area)
    for _ in 0..14 {
      at = brush.somewhere(area)
      peel(edit brush, at, brush.between(1.5, 4.5))
    }

    brush.line("-5,{top + 2.0} {width + 5.0},{top + 2.0}", "#e8d0a026", 1.5)
    brush.line("-5,{top} {width + 5.0},{top}", "#0c070890", 2.2)
    for x in [10.0, width - 10.0] { paint_nail(edit brush, Point(x, top + plank_height / 2.0)) }
  }
}

// Damp gets in at the edges of the planks, so that's where most of the paint has gone.
pub fn peel_backdrop(edit brush: Brush) {
  for seam in 0..=planks {
    y = F64(seam) * plank_height
    for x in [0.0, brush.between(150.0, 400.0), brush.between(780.0, 1000.0), width] {
      peel(edit brush, Point(x, y), brush.between(22.0, 85.0))
      for _ in 0..7 {
        at = brush.somewhere(Area { x: x - 110.0, y: y - 20.0, width: 220.0, height: 40.0 })
        peel(edit brush, at, brush.between(2.0, 9.0))
      }
    }
  }
}

// A flake has split away along the grain, and left a lip of white primer below the bare wood.
pub fn peel(edit brush: Brush, at: Point, size: F64) {
  edge = flake(edit brush, at, size)
  fill(brush.pen, edge.map(point => Point(point.x + 0.8, point.y + 1.2)), "#d9cfb490")
  fill(brush.pen, edge, "#54463a")
  brush.pen.save()
  brush.pen.clip()
  corner = Point(at.x - size * 1.6, at.y - size * 0.3)
  for color in ["{colors.bare_wood}48", "#20140c48"] {
    brush.sweep(corner, size * 3.2, size * 0.6, color)
  }

  brush.pen.restore()
}

fn flake(edit brush: Brush, at: Point, size: F64) -> List<Point> {
  var left = List<Point>(), right = List<Point>()
  strips = (size / 7.0).to_int_clamped(4, 11)
  for strip in 0..strips {
    down = (F64(strip) + 0.5) / F64(strips) - 0.5
    (top, thickness) = (at.y + down * size * 0.5, size * 0.4 / F64(strips))
    span = size * (1.0 - down.abs() * 1.6)
    (from, to) = (at.x - span * brush.between(0.4, 1.2), at.x + span * brush.between(0.4, 1.2))
    left.extend([Point(from, top), Point(from + span * 0.12, top + thickness)])
    right.extend([Point(to - span * 0.15, top), Point(to, top + thickness)])
  }

  left + right.reversed()
}

fn paint_grain(edit brush: Brush, plank: Area) {
  for count in 0..70 {
    at = brush.somewhere(plank)
    step = brush.between(8.0, 40.0)
    line = List.filled_by(12, i => Point(at.x + F64(i) * step, at.y + (at.x + F64(i)).sin() * 1.5))
    color = if count % 3 == 0 { "#e8d0a014" } else { "#120a081c" }
    rule(brush.pen, line, color, step / 30.0)
  }

  knot = brush.somewhere(plank)
  for ring in 1..5 {
    dot(brush.pen, knot, F64(ring) * 6.0, "#1c100812", squash: 0.42)
  }
}

fn paint_nail(edit brush: Brush, at: Point) {
  brush.line("{at.x},{at.y} {at.x + 1.0},{at.y + 24.0}", "#8a421c60", 5.0)
  dot(brush.pen, at, 3.6, colors.soot)
  dot(brush.pen, Point(at.x - 0.8, at.y - 0.8), 1.8, "#7d6a58")
}
