// Where a juror is drawn, and how they hold their cup.
import ../hearing { Mind }
import ../shade { Shade }
import ../sitting { Sitting }
import ./layout { cups_y, floor_y, x_at }
import ./signs
import ./strokes { Point, mix, smooth }

const climbing_ticks = 55.0
const lingering_ticks = 60
const lowering_ticks = 14.0
const raising_ticks = 40.0

// The middle of the cup's rim, from the juror's feet.
const raised_cup = Point(52.0, cups_y - floor_y)
const lowered_cup = Point(40.0, -96.0)
const cup_at_lips = Point(40.0, -152.0)

pub data Pose {
  feet: Point,
  scale: F64,
  // This is 0 in the sign, and 1 on the floor.
  descent: F64,
  cup: Point,
  cup_tilt: F64,
  is_cup_open: Bool,
}

pub fn Pose.new(sitting: Sitting, seat: Int) -> Pose {
  hearing = sitting.hearing
  (shade, mind) = (hearing.jury[seat], hearing.mind(seat))

  // A juror stops where they made up their mind.
  since_decided = sitting.since_decided(seat) else 0
  clock = hearing.clock - since_decided
  on_floor = Point(x_at(shade.distance(clock)) - raised_cup.x, floor_y)
  hook = signs.hook(seat, hearing.jury.size)
  in_sign = Point(hook.x + signs.portrait_feet.x, hook.y + signs.portrait_feet.y)
  descent = descent_of(sitting, seat)
  held_at = lowered_cup.toward(raised_cup, lift(shade, clock))
  reaction = smooth(F64(since_decided) / lowering_ticks)
  Pose {
    feet: in_sign.toward(on_floor, descent),
    scale: mix(signs.portrait_scale, 1.0, descent),
    descent,
    cup: held_at.toward(if mind == :won { cup_at_lips } else { lowered_cup }, reaction),
    cup_tilt: tilt(mind, shade.is_tiring(clock), sitting.ticks_in_phase, reaction),
    is_cup_open: mind == :undecided and shade.is_cup_raised(clock),
  }
}

fn descent_of(sitting: Sitting, seat: Int) -> F64 {
  match sitting.phase {
    :charge => 0.0
    :summons => smooth(F64(sitting.ticks_in_phase - seat * 8) / climbing_ticks)
    else =>
      1.0 - smooth(F64((sitting.since_decided(seat) else 0) - lingering_ticks) / climbing_ticks)
  }
}

// The arm only moves while the rules call the cup lowered, so a cup that catches is always on high.
fn lift(shade: Shade, clock: Int) -> F64 {
  since_lowered = shade.since_raised(clock) - shade.raised
  falling = F64(since_lowered) / lowering_ticks
  rising = F64(shade.lowered - since_lowered) / raising_ticks
  1.0 - min(falling, rising).clamp(0.0, 1.0)
}

// A cup trembles once it's too late to pour for it, and is tipped back to be drunk. `ticks` isn't
// the hearing's clock, since that stands still while the jury comes down.
fn tilt(mind: Mind, is_tiring: Bool, ticks: Int, reaction: F64) -> F64 {
  match mind {
    :undecided if is_tiring => (F64(ticks) * 0.7).sin() * 0.1
    :won => -0.4 * reaction
    else => 0.0
  }
}
