// The moon is painted full, and each night's shadow is laid over her.
import browser
import ../trials { Night }
import ./brush { Brush, disc, dot, fill, placed }
import ./strokes { Point }

const middle = Point(112.0, 236.0)
const tilt = 0.15
const radius = 37.0
const thinnest_night = 16

pub fn paint(edit brush: Brush) {
  placed(brush.pen, middle, turn: tilt, () => {
    for halo in [46.0, 56.0, 68.0] { brush.line(disc(0.0, 0.0, halo), "#f3e7c914", 11.0) }
    brush.wash(disc(0.0, 0.0, radius), "#ecd9a0")
    eyes = "-21,-8 ~-14,-1 -7,-8 | 9,-8 ~16,-1 23,-8"
    brush.line("{eyes} | -22,-16 ~0,-22 1,-8 6,7 -1,9 | -8,19 ~2,16 10,19", "#9a7a48", 2.4)
    for x in [-20.0, 22.0] { dot(brush.pen, Point(x, 8.0), 6.0, "#d9825a50") }
  })
}

// The shadow comes on from the right, and goes off to the left.
pub fn draw_shadow(pen: CanvasRenderingContext2D, night: Night) {
  if night == 1 { return }
  side = if night <= thinnest_night { 1.0 } else { -1.0 }
  rim = List.filled_by(19, step => {
    angle = (F64(step) * 10.0).to_radians()
    Point(side * angle.sin() * (radius + 1.0), angle.cos() * (radius + 1.0))
  })

  edge = rim.reversed().map(at => Point(at.x * (2.0 * lit_part(night) - 1.0), at.y))
  placed(pen, middle, turn: tilt, () => fill(pen, rim + edge, "#172b55ec"))
}

// How much of her width is lit.
fn lit_part(night: Night) -> F64 { F64(2 + (night - thinnest_night).abs()) / 17.0 }
