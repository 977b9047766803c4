// Draws a juror, in their sign or on the floor, and what they cry out.
import browser
import ../sitting { Sitting }
import ../trades { Trade }
import ./banner
import ./brush { Sheet, faded, paint_sheet, placed }
import ./colors
import ./cups
import ./figures { Figure, pallor }
import ./layout { spout_x, x_at }
import ./letters { inscribe }
import ./person
import ./pose { Pose }
import ./signs
import ./strokes { Point, smooth }

const remark_ticks = 170

pub type Juror { sign: Sheet, figure: Figure }

pub fn Juror.new(trade: Trade, sharpness: F64) -> Juror {
  Juror {
    sign: paint_sheet(signs.area, sharpness, (edit brush) => signs.paint(edit brush, trade)),
    figure: Figure(trade, sharpness),
  }
}

pub fn Juror.draw_sign(
  self,
  pen: CanvasRenderingContext2D,
  sitting: Sitting,
  seat: Int,
  seconds: F64,
) {
  mind = sitting.hearing.mind(seat)
  is_home = Pose(sitting, seat).descent == 0.0
  swing = (seconds * 0.9 + F64(seat) * 2.1).sin() * 0.018
  placed(pen, signs.hook(seat, sitting.hearing.jury.size), turn: swing, () => {
    @sign.draw(pen)
    placed(pen, signs.portrait_feet, scale: signs.portrait_scale, () => {
      @figure.gap.draw(pen)
      if is_home {
        @figure.draw(pen, life: if mind == :won { 1.0 } else { 0.0 })
      }
    })

    if is_home { signs.draw_vote(pen, mind) }
  })
}

// A shade that's passed over dims, and turns its back.
pub fn Juror.draw_shade(
  self,
  pen: CanvasRenderingContext2D,
  sitting: Sitting,
  seat: Int,
  seconds: F64,
) {
  pose = Pose(sitting, seat)
  if pose.descent == 0.0 { return }

  mind = sitting.hearing.mind(seat)
  fullness = F64(sitting.hearing.cups[seat]) / F64(sitting.hearing.cupful)
  placed(pen, pose.feet, scale: pose.scale, () => {
    if mind == :passed_over {
      pen.scale(-1, 1)
      pen.global_alpha = 0.55
    }

    swaying(pen, seconds + F64(seat), () => @figure.draw(pen, life: fullness))
    faded(pen, pose.descent * 3.0, () => draw_arm_and_cup(pen, pose, fullness, mind == :won))
  })
}

// What a juror cries out on remembering you.
pub fn draw_remark(pen: CanvasRenderingContext2D, sitting: Sitting, seat: Int) {
  age = sitting.since_decided(seat) else return
  if sitting.hearing.mind(seat) != :won or age >= remark_ticks { return }

  shade = sitting.hearing.jury[seat]
  remark = inscribe(shade.trade.memory)
  half = banner.half_width(remark, 13.0)
  x = x_at(shade.distance(sitting.hearing.clock - age)) - 50.0
  middle = Point(x.clamp(half + 12.0, spout_x - half), 352.0 - F64(age) * 0.4)
  faded(pen, F64(remark_ticks - age) / 20.0, () => {
    placed(pen, middle, scale: smooth(F64(age) / 10.0), turn: -0.03, () => {
      banner.draw(pen, remark, 13.0, colors.chalk, "#7d1f1c")
    })
  })
}

fn draw_arm_and_cup(pen: CanvasRenderingContext2D, pose: Pose, fullness: F64, is_won: Bool) {
  (skin, ink) = if is_won { (colors.skin, colors.soot) } else { (pallor.skin[..], pallor.ink[..]) }
  look: cups.Look = if is_won { :drunk } else if pose.is_cup_open { :open } else { :covered }
  person.draw_arm(pen, person.shoulder, Point(pose.cup.x, pose.cup.y + 34.0), skin, ink)
  placed(pen, pose.cup, scale: if look == :open { 1.0 } else { 0.85 }, turn: pose.cup_tilt, () => {
    cups.draw(pen, fullness, look)
  })
}

// The hem swings, and the shoulders stay where they are.
fn swaying(pen: CanvasRenderingContext2D, seconds: F64, draw: fn()) {
  lean = (seconds * 2.2).sin() * 0.05
  pen.save()
  pen.transform(1, 0, lean, 1, -lean * person.shoulder.y, 0)
  draw()
  pen.restore()
}
