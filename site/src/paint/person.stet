// What the living and the dead have in common. A person faces right, with their feet at the origin.
import browser
import ./brush { Brush, dot, rule }
import ./strokes { Point }

pub const shoulder = Point(9.0, -131.0)

const arm_length = 68.0

pub fn paint_head(edit brush: Brush, skin: Str, ink: Str) {
  face = "13,-174 14,-168 21,-157 15,-155 15,-149 ~14,-143 6,-144"
  brush.shape("-6,-136 -7,-149 ~-19,-158 -14,-172 ~-2,-187 {face} 6,-136", skin, ink: ink)
  brush.wash("2,-165 ~7,-171 12,-165 ~7,-161 2,-165", "#fffaf0")
  dot(brush.pen, Point(8.0, -165.3), 2.1, ink)
  brush.line("1,-165 ~7,-171 12,-165 | 1,-171 ~7,-174 13,-171 | 15,-151 9,-151", ink, 1.4)
}

// The elbow bends by as much as it takes to put the hand there.
pub fn draw_arm(pen: CanvasRenderingContext2D, from: Point, hand: Point, skin: Str, ink: Str) {
  (dx, dy) = (hand.x - from.x, hand.y - from.y)
  bend = (max(arm_length.powi(2) / (dx * dx + dy * dy) - 1.0, 0.0).sqrt() / 2.0).copysign(dx)
  middle = from.toward(hand, 0.5)
  arm = [from, Point(middle.x - dy * bend, middle.y + dx * bend), hand]
  rule(pen, arm, ink, 10.5)
  dot(pen, hand, 6.5, ink)
  rule(pen, arm, skin, 7.5)
  dot(pen, hand, 5.0, skin)
}
