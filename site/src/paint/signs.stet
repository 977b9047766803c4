// The shop signs that the jurors step down from, and climb back into with their votes.
import browser
import ../hearing { Mind }
import ../trades { Trade }
import ./brush { Area, Brush, block, fill, placed, rule }
import ./colors { chalk, ochre, soot }
import ./emblems
import ./letters { inscribe }
import ./strokes { Point, scatter }
import ./wear

// A sign is measured from its hook.
pub const area = Area { x: -58.0, y: -4.0, width: 116.0, height: 154.0 }
pub const portrait_feet = Point(-26.0, 119.0)
pub const portrait_scale = 0.46

const corners = [Point(-52.0, 16.0), Point(52.0, 16.0), Point(52.0, 144.0), Point(-52.0, 144.0)]

table ground(trade: Trade) -> Str {
  :baker or :fisher or :oarsman    => "#27626b"
  :potter or :barber or :smith     => "#39583a"
  :weaver or :harper or :beekeeper => "#8a2c28"
  :cobbler or :lampmaker           => "#453660"
  :vintner                         => "#a8792a"
}

pub fn hook(seat: Int, jurors: Int) -> Point {
  Point(20.0 + (F64(seat) + 0.5) * 1020.0 / F64(jurors), 12.0)
}

pub fn paint_beam(edit brush: Brush) { brush.shape("-5,5 1046,5 1058,11 1046,17 -5,17", "#7a5230") }

pub fn paint(edit brush: Brush, trade: Trade) {
  brush.line("0,0 -36,18 | 0,0 36,18", colors.stone, 2.4)
  brush.shape(block(-52.0, 16.0, 104.0, 128.0), ground(trade))
  brush.line("-47,21 47,21 | 47,21 47,120 | -47,21 -47,120", ochre, 2.2)
  brush.wash(block(-50.0, 122.0, 100.0, 20.0), chalk)
  placed(brush.pen, Point(17.0, 70.0), scale: 0.9, () => emblems.paint(edit brush, trade))

  name = inscribe(trade.name)
  name.draw(brush.pen, Point(0.0, 132.0), min(13.0, 90.0 / name.width_at(1.0)), soot)
  for flake in 0..6 {
    seed = Int(trade) * 12 + flake * 2
    at = Point(scatter(seed) * 80.0 - 40.0, if flake < 3 { 23.0 } else { 113.0 })
    wear.peel(edit brush, at, 4.0 + scatter(seed + 1) * 9.0)
  }
}

// A friend's sign is gilded, and a stranger's goes dark.
pub fn draw_vote(pen: CanvasRenderingContext2D, mind: Mind) {
  match mind {
    :undecided => {}
    :won => {
      rule(pen, corners + [corners[0]], ochre, 5.0)
      draw_tag(pen, "Aye", ochre, soot)
    }
    :passed_over => {
      fill(pen, corners, "#0e1226a0")
      draw_tag(pen, "Nay", soot, colors.stone)
    }
  }
}

fn draw_tag(pen: CanvasRenderingContext2D, vote: Str, color: Str, ink: Str) {
  fill(
    pen,
    [Point(-31.0, 144.0), Point(31.0, 144.0), Point(27.0, 168.0), Point(-27.0, 168.0)],
    color,
  )
  inscribe(vote).draw(pen, Point(0.0, 156.0), 14.0, ink)
}
