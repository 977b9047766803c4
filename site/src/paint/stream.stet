// The water, in the air and on the floor.
import browser
import ../hearing { Hearing }
import ../jar { flight_ticks, jarful, reach, reach_of_drop }
import ./arc { age_at_floor, point_on_arc, point_on_floor }
import ./brush { dot, rule }
import ./colors
import ./strokes { Point, mix, scatter }

const splash_ticks = 18.0

// By this age even the slowest drop has landed and splashed.
const oldest_drop = 2 * flight_ticks

const drops_per_puddle = 24

// Chalks the way that the next drop would go.
pub fn draw_aim(pen: CanvasRenderingContext2D, hearing: Hearing) {
  if hearing.water() == 0 { return }
  distance = reach(hearing.water())
  for age in 2..flight_ticks - 1 by 2 {
    dot(pen, point_on_arc(distance, F64(age)), 1.8, "#bff3f290")
  }

  Point { x, y } = point_on_arc(distance, F64(flight_ticks))
  for (color, width) in [(colors.soot, 6.0), (colors.foam, 3.0)] {
    rule(pen, [Point(x - 6.0, y - 6.0), Point(x + 6.0, y + 6.0)], color, width)
    rule(pen, [Point(x + 6.0, y - 6.0), Point(x - 6.0, y + 6.0)], color, width)
  }
}

pub fn draw(pen: CanvasRenderingContext2D, hearing: Hearing) {
  for drop in max(hearing.poured_at.size - oldest_drop, 0)..hearing.poured_at.size {
    (age, last_age) = (age_of(hearing, drop), age_at_end(hearing, drop))
    if age < last_age {
      draw_drop(pen, drop, age)
    } else if age < last_age + splash_ticks {
      end = point_on_arc(reach_of_drop(drop), last_age)
      draw_splash(pen, drop, end, (age - last_age) / splash_ticks)
    }
  }
}

pub fn draw_puddles(pen: CanvasRenderingContext2D, hearing: Hearing) {
  for first in 0..hearing.fates.size by drops_per_puddle {
    var drops = 0
    for drop in first..min(first + drops_per_puddle, hearing.fates.size) {
      if hearing.fates[drop] == :floor and age_of(hearing, drop) >= age_at_end(hearing, drop) {
        drops += 1
      }
    }

    middle = point_on_floor(reach_of_drop(first + drops_per_puddle / 2))
    (y, radius) = (middle.y + scatter(first) * 9.0 - 5.0, F64(drops).sqrt() * 5.0)
    dot(pen, Point(middle.x, y), radius, "#33a5bcb0", squash: 0.27)
    dot(pen, Point(middle.x - 3.0, y - 1.0), radius * 0.4, "#dcfbf780", squash: 0.1)
  }
}

pub fn age_of(hearing: Hearing, drop: Int) -> F64 { F64(hearing.clock - hearing.poured_at[drop]) }

// A drop is taken to be bound for the floor until a cup has it.
pub fn age_at_end(hearing: Hearing, drop: Int) -> F64 {
  if hearing.fates.get(drop) is some(:cup(_)) { return F64(flight_ticks) }
  age_at_floor(reach_of_drop(drop))
}

// Each drop is a dab that reaches back to where it was a tick ago, so a run of them joins up.
fn draw_drop(pen: CanvasRenderingContext2D, drop: Int, age: F64) {
  distance = reach_of_drop(drop)
  (tail, head) = (point_on_arc(distance, max(age - 1.0, 0.0)), point_on_arc(distance, age))
  width = mix(9.0, 3.5, F64(drop) / F64(jarful)) * mix(0.75, 1.15, scatter(drop))
  rule(pen, [tail, head], colors.water, width)
  if scatter(drop + 1) < 0.55 { rule(pen, [tail, head], colors.foam, width * 0.3) }

  stray = (scatter(drop + 2) - 0.5) * age * 0.45
  dot(pen, Point(head.x + stray, head.y + stray), width * 0.24, colors.water)
}

fn draw_splash(pen: CanvasRenderingContext2D, drop: Int, from: Point, part: F64) {
  across = (scatter(drop) - 0.5) * 40.0 * part
  up = mix(30.0, 90.0, scatter(drop + 3)) * part * (1.0 - part)
  dot(pen, Point(from.x + across, from.y - up), mix(3.0, 1.0, part), colors.foam)
}
