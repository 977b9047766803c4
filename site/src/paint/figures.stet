// What each juror looks like: as they were in life, as a shade, and as a gap in their sign.
import browser
import ../trades { Trade }
import ./brush { Area, Brush, Sheet, paint_sheet, placed }
import ./colors { chalk, madder, ochre, soot }
import ./emblems
import ./person
import ./strokes { Point }

pub data Figure { living: Sheet, dead: Sheet, gap: Sheet }

type Hair = bun | kerchief | cap | sun_hat | wreath | bald

type Costume { hair: Hair, robe: Text, girth: F64 }

pub data Pots { skin: Text, hair: Text, robe: Text, trim: Text, ink: Text }

const area = Area { x: -60.0, y: -212.0, width: 110.0, height: 218.0 }

pub const pallor = Pots {
  skin: "#e9ebf2",
  hair: "#a9b0cf",
  robe: "#cdd3e8",
  trim: "#f5f5fa",
  ink: "#3d4470",
}

table costume(trade: Trade) -> Costume {
  :baker     => Costume { hair: :kerchief, robe: "#c9503a", girth: 40.0 }
  :potter    => Costume { hair: :bald, robe: "#d9a441", girth: 30.0 }
  :weaver    => Costume { hair: :bun, robe: "#8c4a86", girth: 22.0 }
  :smith     => Costume { hair: :cap, robe: "#b3402e", girth: 38.0 }
  :cobbler   => Costume { hair: :sun_hat, robe: "#6f9448", girth: 24.0 }
  :fisher    => Costume { hair: :sun_hat, robe: "#d07434", girth: 28.0 }
  :vintner   => Costume { hair: :wreath, robe: "#a8305a", girth: 48.0 }
  :barber    => Costume { hair: :bald, robe: "#c94a4a", girth: 20.0 }
  :beekeeper => Costume { hair: :kerchief, robe: "#7d8f38", girth: 26.0 }
  :harper    => Costume { hair: :wreath, robe: "#3f8a68", girth: 21.0 }
  :oarsman   => Costume { hair: :cap, robe: "#c99a3c", girth: 34.0 }
  :lampmaker => Costume { hair: :bun, robe: "#4f8a52", girth: 31.0 }
}

pub fn Figure.new(trade: Trade, sharpness: F64) -> Figure {
  life = Pots {
    skin: colors.skin,
    hair: "#4a2c20",
    robe: costume(trade).robe,
    trim: chalk,
    ink: soot,
  }

  Figure {
    living: paint_sheet(area, sharpness, (edit brush) => paint(edit brush, trade, life)),
    dead: paint_sheet(area, sharpness, (edit brush) => {
      paint(edit brush, trade, pallor)
      glaze(brush.pen, "#cdd3e84d")
      thin_toward_hem(brush.pen)
    }),
    gap: paint_sheet(area, sharpness, (edit brush) => {
      paint(edit brush, trade, pallor)
      glaze(brush.pen, "#7a6348f0")
    }),
  }
}

// As `life` goes from 0 to 1, a shade's old colors soak up from the hem.
pub fn Figure.draw(self, pen: CanvasRenderingContext2D, life: F64) {
  @dead.draw(pen)
  if life == 0.0 { return }
  pen.save()
  pen.begin_path()
  pen.rect(area.x, area.y * life, area.width, area.height)
  pen.clip()
  @living.draw(pen)
  pen.restore()
}

fn paint(edit brush: Brush, trade: Trade, pots: Pots) {
  Costume { hair, girth, .. } = costume(trade)
  person.paint_head(edit brush, pots.skin, pots.ink)
  paint_robe(edit brush, girth, pots)
  paint_hair(edit brush, hair, pots)
  placed(brush.pen, Point(-4.0, -88.0), scale: 0.68, turn: -0.15, () => {
    emblems.paint(edit brush, trade)
  })

  arm = "-17,-133 ~-36,-112 -33,-88 ~-22,-66 -2,-64 ~4,-70 -4,-73 ~-18,-76 -24,-91 -13,-124"
  brush.shape(arm, pots.skin, ink: pots.ink)
}

// The robe trails off in tatters, where the feet used to be.
fn paint_robe(edit brush: Brush, girth: F64, pots: Pots) {
  tatters = "~24,-20 8,-2 4,-18 ~-2,-4 -16,0 -15,-17 ~-28,-4 -46,-6 ~-28,-24 -27,-56"
  robe = "-16,-139 13,-139 ~{girth + 6.0},-100 24,-52 {tatters} ~{-girth},-104 -16,-139"
  brush.shape(robe, pots.robe, ink: pots.ink)
  folds = "14,-66 ~14,-36 5,-20 | 0,-62 ~-2,-34 -13,-18 | -15,-62 ~-17,-34 -30,-16"
  brush.line("{folds} | -12,-134 ~0,-112 20,-112", "{pots.ink}70", 2.2)
  brush.line("-14,-137 ~0,-129 13,-137 | -26,-50 ~0,-40 23,-48", pots.trim, 4.0)
}

fn paint_hair(edit brush: Brush, hair: Hair, pots: Pots) {
  locks = match hair {
    :bald => "-15,-170 -5,-167 -5,-150 ~-20,-154 -15,-170"
    else => "14,-174 ~6,-189 -11,-181 ~-25,-166 -8,-150 -3,-164 ~2,-175 14,-174"
  }

  brush.shape(locks, pots.hair, ink: pots.ink)
  if hair is not (:bun | :kerchief) {
    brush.shape(
      "-5,-160 ~4,-148 15,-148 ~22,-138 19,-126 ~-6,-134 -5,-160",
      pots.hair,
      ink: pots.ink,
    )
  }

  brush.shape(headgear(hair), if hair == :bun { pots.hair } else { pots.trim }, ink: pots.ink)
}

table headgear(hair: Hair) -> Str {
  :bun      => "-13,-178 ~-24,-194 -31,-179 ~-32,-164 -17,-167 -13,-178"
  :kerchief => "14,-176 ~0,-196 -17,-179 -31,-166 -22,-164 -27,-150 -14,-159 ~-4,-175 14,-176"
  :cap      => "-19,-170 ~-16,-194 -3,-205 ~12,-194 16,-176 -19,-170"
  :sun_hat  => "-33,-168 -15,-181 ~-4,-198 10,-184 29,-181 ~0,-170 -33,-168"
  :wreath   => "-20,-166 -25,-178 -15,-176 -16,-188 -6,-181 -2,-192 4,-183 14,-188 13,-176 -20,-166"
  :bald     => "-6,-165 ~0,-168 -2,-157 ~-8,-156 -6,-165"
}

// Tints what's been painted, and leaves the rest of the sheet clear.
fn glaze(pen: CanvasRenderingContext2D, color: Str) {
  pen.global_composite_operation = :source_atop
  pen.fill_style = color
  pen.fill_rect(area.x, area.y, area.width, area.height)
}

fn thin_toward_hem(pen: CanvasRenderingContext2D) {
  fade = pen.create_linear_gradient(0, -120, 0, 0)
  fade.add_color_stop(0, "#00000018")
  fade.add_color_stop(1, "#000000b8")
  pen.global_composite_operation = :destination_out
  pen.fill_style = fade
  pen.fill_rect(area.x, area.y, area.width, area.height)
}
