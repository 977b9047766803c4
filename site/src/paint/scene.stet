// Puts the picture together, from the back to the front.
import browser
import ../sitting { Sitting }
import ../speeches { spoken }
import ../trades { Trade }
import ./brush { Area, Sheet, paint_sheet }
import ./gold_post
import ./jurors { Juror }
import ./layout { height, width }
import ./moon
import ./rostrum
import ./stream
import ./street
import ./wear
import ./words

// All that's painted once and kept.
pub type Scenery { street: Sheet, rostrum: Sheet, jurors: List<Juror>, wear: Sheet }

pub fn Scenery.new(sharpness: F64) -> Scenery {
  whole = Area { x: 0.0, y: 0.0, width, height }
  Scenery {
    street: paint_sheet(whole, sharpness, street.paint),
    rostrum: paint_sheet(rostrum.area, sharpness, rostrum.paint),
    jurors: Trade.all.map(trade => Juror(trade, sharpness)),
    wear: paint_sheet(whole, sharpness, wear.paint),
  }
}

// `seconds` only drives what doesn't matter to the game, such as ripples.
pub fn Scenery.draw(self, pen: CanvasRenderingContext2D, sitting: Sitting, seconds: F64) {
  hearing = sitting.hearing
  @street.draw(pen)
  moon.draw_shadow(pen, sitting.trial.night)
  stream.draw_puddles(pen, hearing)
  @rostrum.draw(pen)
  rostrum.draw_water(pen, hearing.water(), seconds)
  rostrum.draw_gesture(pen, hearing.is_pouring(), seconds)
  @draw_jury(pen, sitting, seconds)
  if sitting.phase == :pleading { gold_post.draw(pen, hearing) }
  if sitting.phase != :charge { stream.draw_aim(pen, hearing) }
  stream.draw(pen, hearing)
  for word in spoken(sitting.trial.charge, hearing) { words.draw(pen, word, hearing) }
  for seat in 0..hearing.jury.size { jurors.draw_remark(pen, sitting, seat) }

  @wear.draw(pen)
}

fn Scenery.draw_jury(self, pen: CanvasRenderingContext2D, sitting: Sitting, seconds: F64) {
  for seat, shade in sitting.hearing.jury {
    @jurors[Int(shade.trade)].draw_sign(pen, sitting, seat, seconds)
  }

  // The farthest shade is the most urgent, so it goes on top.
  for seat, shade in reverse sitting.hearing.jury {
    @jurors[Int(shade.trade)].draw_shade(pen, sitting, seat, seconds)
  }
}
