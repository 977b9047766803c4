// What the years have done to the boards.
import browser
import ./brush { Area, Brush, dot, fill, rule }
import ./colors
import ./layout { height, width }
import ./strokes { Point }

const planks = 7
const plank_height = height / F64(planks)

// This goes over everything else, so that even what moves seems to be painted on the wood. Its
// flakes are small, so they never hide a cup.
pub fn paint(edit brush: Brush) {
  for plank in 0..planks {
    top = F64(plank) * plank_height
    area = Area { x: -100.0, y: top, width: width + 100.0, height: plank_height }
    paint_grain(edit brush, area)
    for _ in 0..14 {
      at = brush.somewhere(area)
      peel(edit brush, at, brush.between(1.5, 4.5))
    }

    brush.line("-5,{top + 2.0} {width + 5.0},{top + 2.0}", "#e8d0a026", 1.5)
    brush.line("-5,{top} {width + 5.0},{top}", "#0c070890", 2.2)
    for x in [10.0, width - 10.0] { paint_nail(edit brush, Point(x, top + plank_height / 2.0)) }
  }
}

// Damp gets in at the edges of the planks, so that's where most of the paint has gone.
pub fn peel_backdrop(edit brush: Brush) {
  for seam in 0..=planks {
    y = F64(seam) * plank_height
    for x in [0.0, brush.between(150.0, 480.0), brush.between(740.0, 1100.0), width] {
      for _ in 0..7 {
        at = brush.somewhere(Area { x: x - 65.0, y: y - 9.0, width: 130.0, height: 18.0 })
        peel(edit brush, at, brush.between(4.0, 30.0))
      }
    }
  }
}

// A flake has split away along the grain, and left a rim of white primer round the bare wood.
pub fn peel(edit brush: Brush, at: Point, size: F64) {
  var left = List<Point>(), right = List<Point>()
  for strip in 0..5 {
    top = at.y + (F64(strip) - 2.5) * size * 0.16
    (from, to) = (at.x - size * brush.between(0.2, 1.1), at.x + size * brush.between(0.2, 1.1))
    left.extend([Point(from, top), Point(from + size * 0.08, top + size * 0.13)])
    right.extend([Point(to - size * 0.1, top), Point(to, top + size * 0.14)])
  }

  edge = left + right.reversed()
  rule(brush.pen, edge, "#cfc6b070", min(size / 6.0, 2.4))
  fill(brush.pen, edge, "#54463a")
  brush.pen.save()
  brush.pen.clip()
  corner = Point(at.x - size * 1.6, at.y - size * 0.4)
  brush.sweep(corner, size * 3.2, size * 0.8, "{colors.bare_wood}50")
  rule(brush.pen, edge.map(point => Point(point.x, point.y + 0.8)), "#0c070870", 1.2)
  brush.pen.restore()
}

fn paint_grain(edit brush: Brush, plank: Area) {
  for count in 0..70 {
    at = brush.somewhere(plank)
    step = brush.between(8.0, 40.0)
    line = List.filled_by(12, i => Point(at.x + F64(i) * step, at.y + (at.x + F64(i)).sin() * 1.5))
    color = if count % 3 == 0 { "#e8d0a014" } else { "#120a081c" }
    rule(brush.pen, line, color, step / 30.0)
  }

  knot = brush.somewhere(plank)
  for ring in 1..5 {
    dot(brush.pen, knot, F64(ring) * 6.0, "#1c100812", squash: 0.42)
  }
}

fn paint_nail(edit brush: Brush, at: Point) {
  brush.line("{at.x},{at.y} {at.x + 1.0},{at.y + 24.0}", "#8a421c60", 5.0)
  dot(brush.pen, at, 3.6, colors.soot)
  dot(brush.pen, Point(at.x - 0.8, at.y - 0.8), 1.8, "#7d6a58")
}
