// Draws the jury, each with their sign.
import browser
import ../sitting { Sitting }
import ../trades { Trade }
import ./brush { Sheet, paint_sheet, placed }
import ./figures { Figure }
import ./signs

pub type Juror { sign: Sheet, figure: Figure }

pub fn Juror.new(trade: Trade, sharpness: F64) -> Juror {
  Juror {
    sign: paint_sheet(signs.area, sharpness, (edit brush) => signs.paint(edit brush, trade)),
    figure: Figure(trade, sharpness),
  }
}

pub fn Juror.draw_sign(
  self,
  pen: CanvasRenderingContext2D,
  sitting: Sitting,
  seat: Int,
  seconds: F64,
) {
  swing = (seconds * 0.9 + F64(seat) * 2.1).sin() * 0.018
  placed(pen, signs.hook(seat, sitting.hearing.jury.size), turn: swing, () => {
    @sign.draw(pen)
    mind = sitting.hearing.mind(seat)
    portrait = if mind == :won { @figure.living } else { @figure.dead }
    placed(pen, signs.portrait_feet, scale: signs.portrait_scale, () => portrait.draw(pen))
    signs.draw_vote(pen, mind)
  })
}
