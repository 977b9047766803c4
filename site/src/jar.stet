// The water clock. Time is counted in ticks, water in drops, and distance from the spout in the
// picture's own pixels. All three are whole numbers, so a timing plays out the same everywhere.

pub const ticks_per_second = 60

// An open spout lets out one drop each tick, so a full jar is twenty seconds of speech.
pub const jarful = 1200

// Every drop takes this long to come down to the height of a raised cup.
pub const flight_ticks = 54

pub type Water = Int where 0 <= it <= jarful

// How far from the spout the stream comes down to the cups, with this much water in the jar.
pub fn reach(water: Water) -> Int { 16 + water * 3 / 4 }

// How far a drop flies. Drops are numbered from 0, in the order in which they leave the jar.
pub fn reach_of_drop(number: Water) -> Int { reach(jarful - number) }

// How many of the jar's drops fly at least this far. They're the first to leave it.
pub fn drops_that_reach(distance: Int) -> Water {
  claim every number in 0..jarful { (number < result) == (reach(jarful - number) >= distance) }

  least_water = ((distance - reach(0)) * 4).ceil_div(3)
  (jarful + 1 - least_water).clamp(0, jarful)
}

pub proof fn less_water_never_reaches_farther(less: Water, more: Water) {
  claim if less <= more { reach(less) <= reach(more) }
  claim if less + 2 <= more { reach(less) < reach(more) }
}

// How long the water would last, in tenths of a second, rounded up.
pub fn tenths_of_speech(water: Water) -> Int {
  claim (result - 1) * ticks_per_second < water * 10 <= result * ticks_per_second

  // It only reads 0.0 when the jar is dry.
  claim (result == 0) == (water == 0)

  (water * 10).ceil_div(ticks_per_second)
}

expect reach(jarful) == 916
expect reach(600) == 466
expect reach_of_drop(jarful - 1) == 16
