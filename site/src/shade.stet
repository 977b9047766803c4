// How a juror moves. A shade's place and cup depend only on the clock, and never on the player.
import ./jar { flight_ticks }
import ./trades { Trade }

// A cup catches whatever comes down within this distance of its middle.
pub const cup_radius = 32

pub type Gait = stroll | march | limp | haul | dart | stagger

type Ticks = Int where 1 <= it <= 10_000
type Distance = Int where 0 <= it <= 1000
type Thousandths = Int where 0 <= it <= 1000

pub data Shade {
  trade: Trade,
  // The cup drifts from `nearest` out to `farthest` and back, once in each `lap`.
  nearest: Distance,
  farthest: Distance,
  lap: Ticks,
  // The cup is held up for `raised` ticks, and then kept down and covered for `lowered`.
  raised: Ticks,
  lowered: Ticks,
  // How far into both of those rounds the shade is when the hearing opens.
  head_start: Ticks,
} where nearest <= farthest

// How far the cup is from the spout.
pub fn Shade.distance(self, clock: Int) -> Int {
  claim @nearest <= result <= @farthest

  progress = (clock + @head_start).floor_mod(@lap) * 1000 / @lap
  @nearest + (@farthest - @nearest) * way_out(@trade.gait, progress) / 1000
}

// How long it is since the cup last reached the top.
pub fn Shade.since_raised(self, clock: Int) -> Int {
  (clock + @head_start).floor_mod(@raised + @lowered)
}

pub fn Shade.is_cup_raised(self, clock: Int) -> Bool { @since_raised(clock) < @raised }

// Whether the cup is up, but it's too late to pour for it. A drop that's asked for now leaves on
// the next tick, and then has its flight to make.
pub fn Shade.is_tiring(self, clock: Size) -> Bool {
  // A steady cup is never lowered before that drop comes down.
  claim if @is_cup_raised(clock) and not result {
    every wait in 0..=1 + flight_ticks { @is_cup_raised(clock + wait) }
  }

  // Nor is it a false alarm, if the cup stays down for longer than a drop flies.
  claim if result { @is_cup_raised(clock) }
  claim if result and @lowered > flight_ticks { not @is_cup_raised(clock + 1 + flight_ticks) }

  0 < @raised - @since_raised(clock) <= 1 + flight_ticks
}

// Whether the cup is held up under water that comes down at `spot`.
pub fn Shade.is_under(self, spot: Int, clock: Int) -> Bool {
  spec is_inside_rim = spot - cup_radius <= @distance(clock) <= spot + cup_radius
  claim result == (@since_raised(clock) < @raised and is_inside_rim)
  claim if result { @nearest - cup_radius <= spot <= @farthest + cup_radius }

  @is_cup_raised(clock) and (@distance(clock) - spot).abs() <= cup_radius
}

// How far out along its beat a shade is, when it's this far through its lap.
fn way_out(gait: Gait, progress: Thousandths) -> Thousandths {
  steady = there_and_back(progress)
  match gait {
    :march => steady
    :stroll => eased(steady)
    // Four lurches each way.
    :limp => steady / 250 * 250 + eased(steady % 250 * 4) / 4
    // A quick cast, and a long pull toward the jar.
    :haul => if progress < 250 { eased(progress * 4) } else { (1000 - progress) * 4 / 3 }
    // A wait at each end, and a rush between them.
    :dart => eased((steady * 2 - 500).clamp(0, 1000))
    // Two steps forward and one step back.
    :stagger => (steady * 4 + eased(there_and_back(progress * 5 % 1000))) / 5
  }
}

fn there_and_back(progress: Thousandths) -> Thousandths { 1000 - (1000 - progress * 2).abs() }

// Starts slowly and ends slowly.
fn eased(part: Thousandths) -> Thousandths {
  if part <= 500 { part * part / 500 } else { 1000 - (1000 - part) * (1000 - part) / 500 }
}
