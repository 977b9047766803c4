// The picture on each trade's sign. Each fits within 30 of the origin.
import ../trades { Trade }
import ./brush { Brush, disc, dot }
import ./colors { chalk, clay, madder, ochre, olive, soot, umber }
import ./strokes { Point, lines_of }

const iron = "#aab4bd"

pub fn paint(edit brush: Brush, trade: Trade) {
  match trade {
    :baker => loaf(edit brush)
    :potter => amphora(edit brush)
    :weaver => loom(edit brush)
    :smith => anvil(edit brush)
    :cobbler => boot(edit brush)
    :fisher => fish(edit brush)
    :vintner => grapes(edit brush)
    :barber => shears(edit brush)
    :beekeeper => bee(edit brush)
    :harper => lyre(edit brush)
    :oarsman => galley(edit brush)
    :lampmaker => lamp(edit brush)
  }
}

fn loaf(edit brush: Brush) {
  brush.shape("-24,18 ~-34,-10 0,-11 ~34,-10 24,18 ~0,23 -24,18", ochre)
  brush.line("-10,-6 -16,7 | 2,-7 -4,8 | 14,-5 8,8", umber, 3.5)
  brush.line("-8,-15 ~-15,-22 -7,-30 | 7,-15 ~0,-22 8,-30", chalk, 2.5)
}

fn amphora(edit brush: Brush) {
  brush.line("-7,-23 ~-30,-26 -16,-6 | 7,-23 ~30,-26 16,-6", chalk, 3.5)
  brush.shape("-11,-29 11,-29 6,-17 ~34,-6 5,23 11,29 -11,29 -5,23 ~-34,-6 -6,-17 -11,-29", clay)
  brush.line("-18,-4 18,-4 | -15,7 -8,1 0,8 8,1 15,7", soot, 3.0)
}

fn loom(edit brush: Brush) {
  brush.line("-22,-28 -22,29 | 22,-28 22,29 | -28,-23 28,-23", ochre, 5.0)
  for x in [-12.0, -4.0, 4.0, 12.0] {
    brush.line("{x},0 {x},20", chalk, 1.6)
    dot(brush.pen, Point(x, 22.0), 3.2, chalk)
  }

  brush.shape("-16,-21 16,-21 16,3 -16,3 -16,-21", chalk)
  brush.line("-15,-6 -7,-14 0,-5 7,-14 15,-6", madder, 4.0)
}

fn anvil(edit brush: Brush) {
  brush.shape("-29,0 25,0 25,8 ~2,13 19,27 -15,27 ~0,13 -12,10 ~-22,8 -29,0", iron)
  brush.line("26,-28 -4,-16", ochre, 5.5)
  brush.shape("-15,-25 -4,-29 4,-9 -7,-5 -15,-25", iron)
}

fn boot(edit brush: Brush) {
  brush.shape("-22,-27 2,-27 ~-2,4 16,8 ~30,10 27,23 -22,23 ~-16,0 -22,-27", clay)
  brush.line("-23,24 28,24", soot, 5.0)
  brush.line("-10,-19 1,-14 -9,-9 3,-4 -5,3 9,4", chalk, 2.4)
}

fn fish(edit brush: Brush) {
  brush.shape("-8,-10 8,-22 9,-7 | -6,10 5,20 7,7", ochre)
  brush.shape("-29,0 ~-8,-25 17,-3 29,-14 25,0 29,14 17,3 ~-8,25 -29,0", "#cfe0dc")
  brush.line("-13,-9 ~-7,0 -13,9 | -3,-6 ~2,0 -3,6 | 5,-4 ~9,0 5,4", soot, 1.8)
  dot(brush.pen, Point(-19.0, -2.0), 2.2, soot)
}

fn grapes(edit brush: Brush) {
  brush.shape("0,-18 ~8,-38 27,-22 ~14,-10 0,-18", olive)
  brush.line("-8,-30 ~1,-26 0,-14", soot, 4.0)
  for grape in lines_of(
    "0,23 | -7,12 | 7,12 | -13,1 | 13,1 | -17,-10 | 17,-9 | -6,-11 | 6,-10 | 0,1"
  ) {
    brush.shape(disc(grape[0].x, grape[0].y, 7.0), "#a873b5")
  }
}

fn shears(edit brush: Brush) {
  brush.shape("-11,14 ~-2,-16 17,-30 ~12,-6 -11,14 | 11,14 ~2,-16 -17,-30 ~-12,-6 11,14", iron)
  brush.line("{disc(-14.0, 20.0, 7.5)} | {disc(14.0, 20.0, 7.5)}", ochre, 4.5)
}

fn bee(edit brush: Brush) {
  brush.shape("-3,-9 ~-28,-24 -28,2 ~-14,8 -3,-9 | 3,-9 ~28,-24 28,2 ~14,8 3,-9", chalk)
  brush.shape("0,-12 ~25,6 0,29 ~-25,6 0,-12 | {disc(0.0, -16.0, 7.0)}", ochre)
  brush.line("-11,2 11,2 | -12,10 12,10 | -8,18 8,18 | -3,-21 -9,-30 | 3,-21 9,-30", soot, 3.6)
}

fn lyre(edit brush: Brush) {
  brush.line("-8,18 ~-32,2 -16,-16 -21,-29 | 8,18 ~32,2 16,-16 21,-29 | -22,-19 22,-19", ochre, 6.0)
  brush.line("-8,-19 -5,16 | 0,-19 0,16 | 8,-19 5,16", chalk, 1.6)
  brush.shape("-15,12 15,12 ~15,28 0,28 ~-15,28 -15,12", clay)
}

fn galley(edit brush: Brush) {
  brush.line("0,-30 0,8", soot, 3.0)
  brush.shape("-16,-25 16,-25 ~23,-13 16,-1 -16,-1 ~-10,-13 -16,-25", chalk)
  brush.shape("-28,-8 ~-24,6 -14,6 20,6 27,-3 ~28,19 12,19 -12,19 ~-30,16 -28,-8", clay)
  brush.line("-10,11 -17,29 | 1,11 -6,29 | 12,11 5,29", ochre, 3.0)
}

fn lamp(edit brush: Brush) {
  brush.line(disc(-21.0, 7.0, 7.0), clay, 4.5)
  brush.shape("-18,9 ~-4,-2 12,8 28,3 ~22,21 5,23 9,28 -11,28 -7,23 ~-19,20 -18,9", clay)
  brush.shape("23,2 ~4,-8 22,-29 ~36,-8 23,2", ochre, ink: madder)
}
