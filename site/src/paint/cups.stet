// A juror's cup, with the middle of its rim at the origin.
import browser
import ../shade { cup_radius }
import ./brush { dot, fill, follow, rule }
import ./colors
import ./strokes { Point, lines_of }

const rim = F64(cup_radius)
const depth = 21.0
const bowl = lines_of("{-rim},0 ~-28,{depth} 0,{depth} ~28,{depth} {rim},0")[0]
const foot = lines_of("-4,20 -3,29 -13,34 13,34 3,29 4,20")[0]
const lid = lines_of("{-rim},0 ~-18,-12 -4,-12 -6,-19 6,-19 4,-12 ~18,-12 {rim},0")[0]

pub type Look = open | covered | drunk

// Like the jar, it's painted as if cut open. It's gold only while it can catch.
pub fn draw(pen: CanvasRenderingContext2D, fullness: F64, look: Look) {
  metal = if look == :covered { "#7f86a8" } else { colors.ochre }
  if look == :open {
    for radius in [34.0, 41.0, 48.0] {
      dot(pen, Point(0.0, 10.0), radius, "#ffd87014", squash: 0.7)
    }
  }

  fill(pen, bowl, "#241c2c")
  pen.save()
  follow(pen, bowl)
  pen.clip()
  pen.fill_style = colors.water
  pen.fill_rect(-rim, depth * (1.0 - fullness), rim * 2.0, depth)
  pen.restore()
  rule(pen, bowl, colors.soot, 6.5)
  fill(pen, foot, metal)
  rule(pen, bowl, metal, 3.6)
  if look == :covered { fill(pen, lid, metal) }
}
