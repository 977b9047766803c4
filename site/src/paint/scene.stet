// Puts the picture together, from the back to the front.
import browser
import ./brush { Area, Sheet, paint_sheet }
import ./layout { height, width }
import ./street
import ./wear

// All that's painted once and kept.
pub type Scenery { street: Sheet, wear: Sheet }

pub fn Scenery.new(sharpness: F64) -> Scenery {
  whole = Area { x: 0.0, y: 0.0, width, height }
  Scenery {
    street: paint_sheet(whole, sharpness, street.paint),
    wear: paint_sheet(whole, sharpness, wear.paint),
  }
}

pub fn Scenery.draw(self, pen: CanvasRenderingContext2D) {
  @street.draw(pen)
  @wear.draw(pen)
}
