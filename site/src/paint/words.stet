// The words of the speech, as they ride the stream.
import browser
import ../hearing { Hearing }
import ../jar { jarful, reach_of_drop }
import ../speeches { Word }
import ./arc { point_on_arc }
import ./brush { faded, placed }
import ./colors
import ./letters { inscribe }
import ./stream { age_at_end, age_of }
import ./strokes { Point, mix, smooth }

const sinking_ticks = 12.0
const drying_ticks = 30.0

// A word that's caught sinks into the cup, and one that's spilled lies down and dries up.
pub fn draw(pen: CanvasRenderingContext2D, word: Word, hearing: Hearing) {
  (age, last_age) = (age_of(hearing, word.drop), age_at_end(hearing, word.drop))
  since_landing = max(age - last_age, 0.0)
  if since_landing >= drying_ticks { return }

  reach = reach_of_drop(word.drop)
  sunk = if word.is_heard(hearing) { smooth(since_landing / sinking_ticks) } else { 0.0 }
  size = mix(21.0, 11.0, F64(word.drop) / F64(jarful)) * smooth(age / 9.0) * (1.0 - sunk)
  turn = slant(reach, age) * (1.0 - smooth(since_landing / 6.0))
  faded(pen, 1.0 - since_landing / drying_ticks, () => {
    placed(pen, point_on_arc(reach, min(age, last_age)), turn: turn, () => {
      inscribe(word.text).draw(pen, Point(0.0, -size * 0.4), size, colors.foam, edge: "#11506b")
    })
  })
}

// A word leans with a strong stream. In a weak one it stays level, or the words would collide.
fn slant(reach: Int, age: F64) -> F64 {
  (here, next) = (point_on_arc(reach, age), point_on_arc(reach, age + 1.0))
  (here.y - next.y).atan2(here.x - next.x) * min(F64(reach) / 700.0, 0.8)
}
