// Draws the gold post and its banner. ../last_chance.stet says where they go.
import browser
import ../hearing { Hearing }
import ../last_chance { last_chance, next_to_be_lost, notice_for }
import ../shade { cup_radius }
import ./banner
import ./brush { dot, fill, placed, rule }
import ./colors
import ./layout { cups_y, floor_y, x_at }
import ./letters { inscribe }
import ./strokes { Point }

// Chalks the beat of whoever would be lost next, up to a post from which they need every drop.
pub fn draw(pen: CanvasRenderingContext2D, hearing: Hearing) {
  seat = next_to_be_lost(hearing) else return
  shade = hearing.jury[seat]
  spot = last_chance(hearing, seat)
  for distance in spot..shade.farthest + cup_radius by 9 {
    dot(pen, Point(x_at(distance), cups_y), 1.3, "#e8b03c90")
  }

  // It rises well above the cups, and its banner is below the puddles.
  (top, foot) = (cups_y - 76.0, floor_y + 27.0)
  notice = inscribe(notice_for(shade))
  placed(pen, Point(x_at(spot), 0.0), () => {
    for (color, width) in [(colors.soot, 12.0), (colors.ochre, 7.0)] {
      rule(pen, [Point(0.0, top), Point(0.0, foot)], color, width)
    }

    fill(pen, [Point(0.0, top), Point(40.0, top + 14.0), Point(0.0, top + 28.0)], colors.ochre)
  })

  // A long trade's banner is moved along, if it would hang out of the picture.
  middle = Point(max(x_at(spot), banner.half_width(notice, 14.0) + 8.0), foot)
  placed(pen, middle, () => banner.draw(pen, notice, 14.0, colors.ochre, colors.soot))
}
