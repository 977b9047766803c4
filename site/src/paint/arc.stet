// The curve that a drop is drawn along. The rules only say where and when it comes down to the
// cups, and this goes through that very point on its way from the spout to the floor.
import ../jar { flight_ticks }
import ./layout { cups_y, floor_y, spout_x, spout_y }
import ./strokes { Point }

// The air slows the water, so that it falls steeply into the cups and lands inside the picture.
const drag = 0.75

fn lift(reach: Int) -> F64 { F64(reach) * 0.42 }

// Where a drop is, this many ticks after it left the spout.
pub fn point_on_arc(reach: Int, age: F64) -> Point {
  time = age / F64(flight_ticks)
  coasting = min(time, 1.0 / drag)
  across = F64(reach) * coasting * (2.0 - drag * coasting) / (2.0 - drag)
  down = (cups_y - spout_y) * time * time - lift(reach) * time * (1.0 - time)
  Point(spout_x - across, spout_y + down)
}

// How old a drop that misses the cups is when it hits the floor.
pub fn age_at_floor(reach: Int) -> F64 {
  (up, fall) = (lift(reach), cups_y - spout_y + lift(reach))
  F64(flight_ticks) * (up + (up * up + 4.0 * fall * (floor_y - spout_y)).sqrt()) / (2.0 * fall)
}

pub fn point_on_floor(reach: Int) -> Point { point_on_arc(reach, age_at_floor(reach)) }
