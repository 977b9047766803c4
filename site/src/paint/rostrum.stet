// The jar on its column, and you beneath it with the cord that lifts its stopper.
import browser
import ../jar { Water, jarful }
import ./brush { Area, Brush, block, disc, dot, fill, follow, placed, rule }
import ./colors { chalk, clay, madder, ochre, skin, soot, stone }
import ./layout { spout_x, spout_y }
import ./person
import ./strokes { Point, lines_of, mix }

pub const area = Area { x: 980.0, y: 0.0, width: 300.0, height: 640.0 }

const jar_foot = Point(1165.0, 290.0)
const speaker_feet = Point(1062.0, 584.0)

// The jar is painted as if cut open. This is the opening, from the jar's foot.
const hollow = lines_of("-58,-168 58,-168 ~82,-100 32,-24 -32,-24 ~-82,-100 -58,-168")[0]
const full_y = -164.0
const empty_y = -24.0

pub fn paint(edit brush: Brush) {
  for ring in 1..9 {
    dot(brush.pen, Point(1165.0, 190.0), 95.0 + F64(ring) * 10.0, "#e8b03c07")
  }

  brush.shape("{spout_x},{spout_y - 7.0} 1130,252 1130,270 {spout_x},{spout_y + 7.0}", ochre)
  brush.shape(block(spout_x - 2.0, spout_y - 10.0, 8.0, 20.0), ochre)
  placed(brush.pen, jar_foot, () => {
    paint_column(edit brush)
    paint_jar(edit brush)
  })

  brush.shape(block(1016.0, 584.0, 270.0, 28.0), stone)
  brush.line("1100,586 1100,610 | 1190,586 1190,610", "#54351f90", 2.0)
  placed(brush.pen, Point(1206.0, 80.0), () => paint_owl(edit brush))
  as_speaker(brush.pen, () => paint_speaker(edit brush))
}

pub fn draw_water(pen: CanvasRenderingContext2D, water: Water, seconds: F64) {
  if water == 0 { return }
  level = mix(empty_y, full_y, F64(water) / F64(jarful))
  surface = List.filled_by(21, i => {
    Point(F64(i) * 8.0 - 80.0, level + (F64(i) * 0.9 + seconds * 3.0).sin() * 1.6)
  })

  placed(pen, jar_foot, () => {
    follow(pen, hollow)
    pen.clip()
    fill(pen, surface + [Point(80.0, 0.0), Point(-80.0, 0.0)], "#33b2c6")
    rule(pen, surface, colors.foam, 3.0)
    for row in 1..8 {
      ripple = surface.map(point => Point(point.x + F64(row % 2) * 14.0, point.y + F64(row) * 18.0))
      rule(pen, ripple, "#dcfbf738", 3.0)
    }
  })
}

pub fn draw_gesture(pen: CanvasRenderingContext2D, is_speaking: Bool, seconds: F64) {
  pull = if is_speaking { 13.0 } else { 0.0 }
  (stopper, handle) = (Point(1028.0, 232.0 - pull), Point(1092.0, 226.0 + pull))
  rule(pen, [Point(1060.0, 252.0), Point(1060.0, 229.0)], colors.bare_wood, 4.0)
  rule(pen, [stopper, Point(stopper.x, stopper.y + 22.0)], madder, 8.0)
  rule(pen, [stopper, handle], colors.bare_wood, 5.0)
  rule(pen, [handle, Point(1104.0, 384.0 + pull * 2.0)], chalk, 1.8)
  as_speaker(pen, () => {
    person.draw_arm(pen, Point(-13.0, -131.0), Point(-38.0, -182.0 + pull * 1.8), skin, soot)
    flourish = Point(50.0 + (seconds * 3.0).sin() * 5.0, -146.0 + (seconds * 7.0).sin() * 9.0)
    hand = if is_speaking { flourish } else { Point(30.0, -78.0) }
    person.draw_arm(pen, person.shoulder, hand, skin, soot)
    if is_speaking {
      dot(pen, Point(13.0, -150.5), 2.4 + (seconds * 22.0).sin(), soot)
    }
  })
}

fn as_speaker(pen: CanvasRenderingContext2D, draw: fn()) {
  placed(pen, speaker_feet, scale: 1.1, () => {
    pen.scale(-1, 1)
    draw()
  })
}

fn paint_speaker(edit brush: Brush) {
  brush.shape("-16,-40 -15,0 3,0 -7,-8 -5,-40 | 5,-40 8,0 30,0 16,-8 17,-40", skin)
  person.paint_head(edit brush, skin, soot)
  brush.wash("15,-174 ~6,-192 -12,-181 ~-26,-166 -9,-149 -3,-163 0,-174", "#3b2018")
  brush.line("11,-179 ~-4,-178 -18,-166", ochre, 3.0)
  brush.shape("-17,-138 14,-138 ~25,-100 25,-30 ~0,-23 -25,-30 ~-26,-100 -17,-138", chalk)
  brush.line("-14,-60 -16,-30 | -2,-60 -2,-28 | 12,-70 14,-30", "#54351f90", 2.0)
  brush.shape("-18,-139 -6,-139 ~4,-104 23,-98 25,-66 ~0,-44 -28,-52 ~-28,-110 -18,-139", madder)
  brush.line("-14,-126 ~-6,-92 20,-87 | -19,-108 ~-10,-76 16,-76", "#1a141880", 2.0)
  brush.line("23,-70 ~0,-50 -26,-57", ochre, 3.0)
}

fn paint_column(edit brush: Brush) {
  brush.shape("-34,26 34,26 ~42,160 42,296 -42,296 ~-42,160 -34,26", stone)
  for x in [-24.0, -10.0, 5.0, 18.0, 28.0] {
    brush.line("{x},32 {x * 1.22},292", "#54351f60", 5.0 + x / 10.0)
  }

  brush.shape("-54,13 54,13 ~50,28 34,30 -34,30 ~-50,28 -54,13", stone)
  brush.shape(block(-58.0, 0.0, 116.0, 14.0), stone)
  brush.line("46,296 ~70,230 20,190 ~-10,150 40,100", "#2e4a2c", 3.5)
  for leaf in lines_of("50,280 | 56,252 | 40,222 | 34,198 | 10,176 | 14,146 | 26,120 | 42,100") {
    placed(brush.pen, leaf[0], turn: leaf[0].y, () => {
      brush.shape("0,0 ~2,-16 20,0 ~2,16 0,0", colors.olive)
    })
  }
}

fn paint_jar(edit brush: Brush) {
  handles = "-60,-192 ~-122,-196 -78,-128 | 60,-192 ~122,-196 78,-128"
  brush.line(handles, soot, 15.0)
  brush.line(handles, clay, 10.0)
  brush.shape("-56,-200 56,-200 ~120,-120 42,-12 -42,-12 ~-120,-120 -56,-200", clay)
  brush.shape("-70,-212 70,-212 60,-197 -60,-197 -70,-212 | -40,-13 40,-13 52,0 -52,0", "#8f3f22")
  for wave in 0..8 {
    x = F64(wave) * 15.0 - 60.0
    brush.line(
      "{x},-177 ~{x + 5.0},-196 {x + 13.0},-187 ~{x + 6.0},-184 {x + 15.0},-177",
      soot,
      3.0,
    )
  }

  fill(brush.pen, hollow, "#2a1a1c")
  rule(brush.pen, hollow, soot, 4.0)
}

fn paint_owl(edit brush: Brush) {
  brush.shape("-17,-52 ~0,-44 17,-52 ~26,-20 12,-2 -12,-2 ~-26,-20 -17,-52", "#9b7648")
  brush.line("-16,-26 ~-8,-16 -11,-4 | 16,-26 ~8,-16 11,-4 | -4,-18 0,-14 4,-18", soot, 1.8)
  for x in [-8.0, 8.0] {
    brush.shape(disc(x, -36.0, 7.5), chalk)
    dot(brush.pen, Point(x - 2.0, -34.5), 3.2, soot)
  }

  brush.wash("-3,-31 3,-31 0,-23 | -9,-3 -3,-3 -6,3 | 3,-3 9,-3 6,3", ochre)
}
