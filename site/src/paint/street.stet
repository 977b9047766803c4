// The backdrop, which is Athens at night.
import ./brush { Area, Brush, block, faded, placed }
import ./colors
import ./layout { height, width }
import ./moon
import ./signs
import ./strokes { Point }
import ./wear

const curb_y = 560.0
const shadow = "#111a2e"

pub fn paint(edit brush: Brush) {
  paint_sky(edit brush)
  moon.paint(edit brush)
  paint_acropolis(edit brush)
  paint_houses(edit brush)
  paint_pavement(edit brush)
  wear.peel_backdrop(edit brush)
  signs.paint_beam(edit brush)
}

fn paint_sky(edit brush: Brush) {
  brush.wash(block(-5.0, -5.0, width + 10.0, height), colors.night)
  for count in 0..620 {
    at = brush.somewhere(Area { x: -200.0, y: -20.0, width: width + 200.0, height: 500.0 })
    is_low = at.y > brush.between(120.0, 480.0)
    color = if is_low { "#3a6a8624" } else if count % 2 == 0 { "#0d163455" } else { "#2b48803a" }
    brush.sweep(at, brush.between(120.0, 300.0), 22.0, color)
  }

  for _ in 0..70 {
    at = brush.somewhere(Area { x: 0.0, y: 20.0, width, height: 320.0 })
    placed(brush.pen, at, scale: brush.between(0.3, 0.9), turn: brush.between(-0.4, 0.4), () => {
      brush.line("-5,0 5,0 | 0,-6 0,6", "#f0d58ab0", 2.2)
    })
  }
}

fn paint_acropolis(edit brush: Brush) {
  hills = "-5,420 ~120,340 300,410 ~700,430 860,372 ~930,320 1000,380 ~1140,420 1285,360"
  rock = "250,570 ~330,450 392,410 410,356 440,342 716,342 748,362 764,412 ~840,460 930,570"
  clefts = "430,362 418,412 | 480,366 486,400 472,440 | 560,364 552,410 | 722,366 738,420"
  wall = "408,358 416,336 730,336 748,362 408,358"
  brush.wash("{hills} 1285,570 -5,570", "#1d3454")
  brush.wash(rock, "#283552")
  brush.line(clefts, "#16203a90", 5.0)
  brush.wash(wall, "#44567a")
  placed(brush.pen, Point(600.0, 336.0), () => paint_temple(edit brush))
  placed(brush.pen, Point(462.0, 336.0), scale: 0.42, () => paint_temple(edit brush))
}

fn paint_temple(edit brush: Brush) {
  marble = "#7285a3"
  brush.wash(block(-66.0, -46.0, 132.0, 42.0), shadow)
  for column in 0..8 {
    brush.wash(block(-68.0 + F64(column) * 18.2, -46.0, 9.0, 42.0), marble)
  }

  brush.wash("-80,0 -75,-7 75,-7 80,0 | -73,-45 -76,-55 0,-76 76,-55 73,-45", marble)
  brush.line("-56,-56 0,-70 56,-56 -56,-56", "#283552", 2.5)
}

fn paint_houses(edit brush: Brush) {
  for x in [24.0, 236.0, 268.0, 822.0, 948.0, 1256.0] {
    placed(brush.pen, Point(x, curb_y), scale: brush.between(0.85, 1.15), () => {
      brush.wash("-12,0 ~-32,-100 0,-190 ~30,-100 12,0", "#122a2e")
    })
  }

  var x = -20.0
  while x < width {
    frontage = brush.between(76.0, 128.0)
    placed(brush.pen, Point(x, curb_y), () => paint_house(edit brush, frontage))
    x += frontage + 3.0
  }
}

fn paint_house(edit brush: Brush, frontage: F64) {
  eaves = -brush.between(58.0, 100.0)
  plaster = if eaves < -80.0 { "#222a45" } else { "#2a2c44" }
  brush.shape(block(0.0, eaves, frontage, -eaves), plaster, ink: shadow)

  ridge = eaves - 17.0
  roof = "-6,{eaves} 8,{ridge} {frontage - 8.0},{ridge} {frontage + 6.0},{eaves} -6,{eaves}"
  brush.shape(roof, "#4d2f38", ink: shadow)
  for tile in 1..9 {
    x = frontage * F64(tile) / 9.0
    brush.line("{x},{eaves - 15.0} {x + F64(tile - 4)},{eaves}", "#111a2e90", 2.0)
  }

  brush.wash(block(brush.between(10.0, 24.0), -42.0, 22.0, 42.0), shadow)
  lamplight = if brush.between(0.0, 1.0) < 0.4 { "#9c7034" } else { shadow }
  brush.wash(block(frontage - 24.0, eaves + 14.0, 9.0, 13.0), lamplight)
}

fn paint_pavement(edit brush: Brush) {
  brush.shape(block(-5.0, curb_y, width + 10.0, 90.0), "#6b3626")
  for count in 0..130 {
    at = brush.somewhere(Area { x: -100.0, y: curb_y + 6.0, width: width + 100.0, height: 70.0 })
    color = if count % 2 == 0 { "#a85a3026" } else { "#2a141830" }
    brush.sweep(at, brush.between(60.0, 170.0), 10.0, color)
  }

  brush.wash(block(-5.0, 620.0, width + 10.0, 25.0), colors.soot)
  faded(brush.pen, 0.8, () => {
    for key in 0..54 {
      placed(brush.pen, Point(F64(key) * 24.0, 624.0), () => {
        brush.line("0,12 0,0 17,0 17,7 7,7 7,12 24,12", colors.clay, 2.4)
      })
    }
  })
}
