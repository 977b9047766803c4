// Draws a juror, in their sign or on the floor.
import browser
import ../hearing { Hearing }
import ../last_chance { last_chance, next_to_be_lost, notice_for }
import ../shade { cup_radius }
import ../sitting { Sitting }
import ../trades { Trade }
import ./brush { Sheet, dot, faded, fill, paint_sheet, placed, rule }
import ./colors
import ./cups
import ./figures { Figure, pallor }
import ./layout { cups_y, floor_y, spout_x, x_at }
import ./letters { Inscription, inscribe }
import ./person
import ./pose { Pose }
import ./signs
import ./strokes { Point, smooth }

const remark_ticks = 170

pub type Juror { sign: Sheet, figure: Figure }

pub fn Juror.new(trade: Trade, sharpness: F64) -> Juror {
  Juror {
    sign: paint_sheet(signs.area, sharpness, (edit brush) => signs.paint(edit brush, trade)),
    figure: Figure(trade, sharpness),
  }
}

pub fn Juror.draw_sign(
  self,
  pen: CanvasRenderingContext2D,
  sitting: Sitting,
  seat: Int,
  seconds: F64,
) {
  mind = sitting.hearing.mind(seat)
  is_home = Pose(sitting, seat).descent == 0.0
  swing = (seconds * 0.9 + F64(seat) * 2.1).sin() * 0.018
  placed(pen, signs.hook(seat, sitting.hearing.jury.size), turn: swing, () => {
    @sign.draw(pen)
    placed(pen, signs.portrait_feet, scale: signs.portrait_scale, () => {
      @figure.gap.draw(pen)
      if is_home {
        @figure.draw(pen, life: if mind == :won { 1.0 } else { 0.0 })
      }
    })

    if is_home { signs.draw_vote(pen, mind) }
  })
}

// A shade that's passed over dims, and turns its back.
pub fn Juror.draw_shade(
  self,
  pen: CanvasRenderingContext2D,
  sitting: Sitting,
  seat: Int,
  seconds: F64,
) {
  pose = Pose(sitting, seat)
  if pose.descent == 0.0 { return }

  mind = sitting.hearing.mind(seat)
  fullness = F64(sitting.hearing.cups[seat]) / F64(sitting.hearing.cupful)
  placed(pen, pose.feet, scale: pose.scale, () => {
    if mind == :passed_over {
      pen.scale(-1, 1)
      pen.global_alpha = 0.55
    }

    swaying(pen, seconds + F64(seat), () => @figure.draw(pen, life: fullness))
    faded(pen, pose.descent * 3.0, () => draw_arm_and_cup(pen, pose, fullness, mind == :won))
  })
}

// What a juror cries out on remembering you.
pub fn draw_remark(pen: CanvasRenderingContext2D, sitting: Sitting, seat: Int) {
  age = sitting.since_decided(seat) else return
  if sitting.hearing.mind(seat) != :won or age >= remark_ticks { return }

  shade = sitting.hearing.jury[seat]
  remark = inscribe(shade.trade.memory)
  half = half_banner(remark, 13.0)
  x = x_at(shade.distance(sitting.hearing.clock - age)) - 50.0
  middle = Point(x.clamp(half + 12.0, spout_x - half), 352.0 - F64(age) * 0.4)
  faded(pen, F64(remark_ticks - age) / 20.0, () => {
    placed(pen, middle, scale: smooth(F64(age) / 10.0), turn: -0.03, () => {
      draw_banner(pen, remark, 13.0, colors.chalk, "#7d1f1c")
    })
  })
}

// Chalks the beat of whoever would be lost next, up to a post from which they need every drop.
pub fn draw_last_chance(pen: CanvasRenderingContext2D, hearing: Hearing) {
  seat = next_to_be_lost(hearing) else return
  shade = hearing.jury[seat]
  spot = last_chance(hearing, seat)
  for distance in spot..shade.farthest + cup_radius by 9 {
    dot(pen, Point(x_at(distance), cups_y), 1.3, "#e8b03c90")
  }

  // It rises well above the cups, and its banner is below the puddles.
  (top, foot) = (cups_y - 76.0, floor_y + 27.0)
  notice = inscribe(notice_for(shade))
  placed(pen, Point(x_at(spot), 0.0), () => {
    for (color, width) in [(colors.soot, 12.0), (colors.ochre, 7.0)] {
      rule(pen, [Point(0.0, top), Point(0.0, foot)], color, width)
    }

    fill(pen, [Point(0.0, top), Point(40.0, top + 14.0), Point(0.0, top + 28.0)], colors.ochre)
  })

  // A long trade's banner is moved along, if it would hang out of the picture.
  middle = Point(max(x_at(spot), half_banner(notice, 14.0) + 8.0), foot)
  placed(pen, middle, () => draw_banner(pen, notice, 14.0, colors.ochre, colors.soot))
}

fn draw_banner(pen: CanvasRenderingContext2D, words: Inscription, size: F64, color: Str, ink: Str) {
  half = half_banner(words, size)
  end = [Point(half, -15.0), Point(half - 10.0, 0.0), Point(half, 15.0)]
  fill(pen, end.map(corner => Point(-corner.x, -corner.y)) + end, color)
  words.draw(pen, Point(0.0, 0.0), size, ink)
}

fn half_banner(words: Inscription, size: F64) -> F64 { words.width_at(size) / 2.0 + 20.0 }

fn draw_arm_and_cup(pen: CanvasRenderingContext2D, pose: Pose, fullness: F64, is_won: Bool) {
  (skin, ink) = if is_won { (colors.skin, colors.soot) } else { (pallor.skin[..], pallor.ink[..]) }
  look: cups.Look = if is_won { :drunk } else if pose.is_cup_open { :open } else { :covered }
  person.draw_arm(pen, person.shoulder, Point(pose.cup.x, pose.cup.y + 34.0), skin, ink)
  placed(pen, pose.cup, scale: if look == :open { 1.0 } else { 0.85 }, turn: pose.cup_tilt, () => {
    cups.draw(pen, fullness, look)
  })
}

// The hem swings, and the shoulders stay where they are.
fn swaying(pen: CanvasRenderingContext2D, seconds: F64, draw: fn()) {
  lean = (seconds * 2.2).sin() * 0.05
  pen.save()
  pen.transform(1, 0, lean, 1, -lean * person.shoulder.y, 0)
  draw()
  pen.restore()
}
