// One trial in progress. This is the whole game, without a picture: call `tick` sixty times a
// second, and say whether the button is held.
import ./jar { Water, drops_that_reach, flight_ticks, jarful, reach, reach_of_drop }
import ./shade { Shade, cup_radius }

// Where a drop ended. A seat is a juror's place in the jury.
pub type Fate = cup(seat: Int) | floor

pub type Mind = undecided | won | passed_over

pub type Cupful = Int where 1 <= it <= jarful

pub type Hearing {
  pub readonly jury: List<Shade>,
  pub readonly cupful: Cupful,
  pub readonly clock: Int = 0,
  // When each drop so far left the jar, by its number.
  pub readonly poured_at: List<Int> = [],
  // Where each drop ended, by its number. Those that were poured and aren't here are in the air.
  pub readonly fates: List<Fate> = [],
  // How many drops each seat has caught.
  pub readonly cups: List<Int>,
  pub readonly spilled: Int = 0,
}
  claim @fates.size <= @poured_at.size <= jarful and @cups.size == @jury.size
  // Every drop that has come down is in one cup or on the floor.
  claim @cups.sum() + @spilled == @fates.size
  claim @spilled == @fates.count(fate => fate == :floor)
  claim every seat in 0..@cups.size { @cups[seat] == @fates.count(fate => fate == :cup(seat)) }
  claim every drops in @cups { 0 <= drops <= @cupful }
  claim every drop in 0..@fates.size { @poured_at[drop] + flight_ticks <= @clock }
  // A drop comes down at the reach of the water that it left, whenever and however it was poured.
  // It's in a cup that was raised there, or on the floor because no undecided shade's was.
  claim every drop in 0..@fates.size {
    every seat in 0..@jury.size {
      was_under = @jury[seat].is_under(reach(jarful - drop), @poured_at[drop] + flight_ticks)
      match @fates[drop] {
        :cup(catcher) => catcher != seat or was_under
        :floor =>
          not was_under or mind_of(@jury[seat], @cups[seat], @cupful, @fates.size) != :undecided
      }
    }
  }
  // Drops leave one at a time, and none stays in the air for longer than its flight.
  claim every time in @poured_at { time <= @clock }
  claim every drop in @fates.size..@poured_at.size { @clock < @poured_at[drop] + flight_ticks }
  claim every later in 0..@poured_at.size {
    every earlier in 0..later { @poured_at[earlier] < @poured_at[later] }
  }

pub fn Hearing.new(jury: [Shade], cupful: Cupful) -> Hearing {
  claim result.water() == jarful and result.votes() == 0

  Hearing { jury, cupful, cups: List.filled(jury.size, 0) }
}

pub fn Hearing.water(self) -> Water { jarful - @poured_at.size }

pub fn Hearing.is_pouring(self) -> Bool { @poured_at.last() == @clock }

pub fn Hearing.votes(self) -> Int {
  claim result == @minds().count(mind => mind == :won)

  @cups.count(drops => drops == @cupful)
}

pub fn majority_of(jurors: Int) -> Int { jurors / 2 + 1 }

pub fn Hearing.has_majority(self) -> Bool {
  claim result == (@votes() > @jury.size - @votes())

  @votes() >= majority_of(@jury.size)
}

pub fn Hearing.is_lost(self) -> Bool {
  claim result == (2 * @minds().count(mind => mind == :passed_over) >= @jury.size)

  // Nobody who has won is told that they can't, and a hearing that's over is either won or lost.
  claim not (result and @has_majority())
  claim if @is_over() { result or @has_majority() }

  @minds().count(mind => mind != :passed_over) < majority_of(@jury.size)
}

pub fn Hearing.is_over(self) -> Bool {
  claim result == (@cups.sum() + @spilled == jarful)

  @fates.size == jarful
}

// A shade is passed over as soon as its cup can't be filled, even with every drop that could get to
// it. The drops that haven't come down are those in the jar and the air.
pub fn Hearing.mind(self, seat: Int) -> Mind {
  spec caught = @fates.count(fate => fate == :cup(seat))
  claim (result == :won) == (caught >= @cupful)
  claim (result == :passed_over) == (caught + drops_left_for(@jury[seat], @fates.size) < @cupful)

  mind_of(@jury[seat], @cups[seat], @cupful, @fates.size)
}

pub fn Hearing.spare(self, seat: Int) -> Int {
  claim result == @cups[seat] + drops_left_for(@jury[seat], @fates.size) - @cupful

  drops_to_spare(@jury[seat], @cupful - @cups[seat], @fates.size)
}

pub spec fn drops_left_for(shade: Shade, drops_down: Int) -> Int {
  require 0 <= drops_down <= jarful
  claim result == max(drops_that_reach(shade.nearest - cup_radius) - drops_down, 0)

  proof first_drops_reach(shade, drops_down, jarful)

  range_list(drops_down, jarful).count(drop => reach(jarful - drop) + cup_radius >= shade.nearest)
}

proof fn first_drops_reach(shade: Shade, from: Int, to: Int) {
  require 0 <= from <= to <= jarful
  claim range_list(from, to).count(drop => reach(jarful - drop) + cup_radius >= shade.nearest)
    == max(min(drops_that_reach(shade.nearest - cup_radius), to) - from, 0)

  if from < to { first_drops_reach(shade, from, to - 1) }
}

pub fn mind_of(shade: Shade, caught: Int, cupful: Int, drops_down: Water) -> Mind {
  if caught >= cupful { return :won }
  if drops_to_spare(shade, cupful - caught, drops_down) < 0 { :passed_over } else { :undecided }
}

// How many more drops a shade can miss, and still catch as many as it needs.
fn drops_to_spare(shade: Shade, needed: Int, drops_down: Water) -> Int {
  claim result == drops_left_for(shade, drops_down) - needed

  max(drops_that_reach(shade.nearest - cup_radius) - drops_down, 0) - needed
}

pub fn Hearing.minds(self) -> List<Mind> { List.filled_by(@jury.size, seat => @mind(seat)) }

// Once there's nobody left to persuade, the rest of the water runs out by itself.
pub fn Hearing.tick(edit self, is_held: Bool) {
  claim @clock == old @clock + 1 and @jury == old @jury and @cupful == old @cupful
  claim old @water() - 1 <= @water() <= old @water()
  claim if is_held and old @water() > 0 { @water() == old @water() - 1 }
  claim every seat in 0..@jury.size {
    if not is_held and @mind(seat) == :undecided { @water() == old @water() }
  }

  claim if old @water() > 0 and not @minds().has(:undecided) { @water() == old @water() - 1 }

  // A drop's flight is timed from the tick on which it left, and that's never changed.
  claim @poured_at == old @poured_at or @poured_at == old @poured_at + [@clock]

  // A drop stays where it ended.
  claim @fates.starts_with(old @fates)

  // It goes to the first undecided shade who's under it, and is spilled only if there's none.
  claim if @fates.get(old @fates.size) is some(fate) {
    every seat, shade in @jury {
      if (old self).mind(seat) == :undecided
          and shade.is_under(reach(jarful - old @fates.size), @clock) {
        fate is :cup(catcher) and catcher <= seat
      }
    }
  }

  // A vote is never taken back, and whoever is passed over is out of reach forever.
  claim every seat in 0..@jury.size {
    if (old self).mind(seat) != :undecided {
      @mind(seat) == (old self).mind(seat) and @cups[seat] == (old @cups)[seat]
    }
  }

  claim @votes() >= old @votes()

  // So a hearing that's been called lost can never be won after all.
  claim if old @is_lost() { @is_lost() } by { no_fewer_passed_over(old @minds(), @minds()) }

  @pass_time()
  if @water() > 0 and (is_held or not @minds().has(:undecided)) { @poured_at.push(@clock) }
}

proof fn no_fewer_passed_over(before: [Mind], after: [Mind]) {
  require before.size == after.size
  require every seat, mind in before { mind != :passed_over or after[seat] == :passed_over }
  claim before.count(mind => mind == :passed_over) <= after.count(mind => mind == :passed_over)

  if before.size > 0 { no_fewer_passed_over(before[1..], after[1..]) }
}

// Moves the clock on, and lands the oldest drop in the air if its flight is over.
fn Hearing.pass_time(edit self) {
  @clock += 1
  drop = @fates.size
  if @poured_at.get(drop) != @clock - flight_ticks { return }

  fate = fate_at(drop, @clock, @jury, @cups, @cupful)
  @fates.push(fate)
  match fate {
    :cup(seat) => @cups[seat] += 1
    :floor => @spilled += 1
  }
}

// A drop goes to the first undecided shade whose raised cup is under it. A jury is seated from the
// farthest to the nearest.
pub fn fate_at(drop: Water, clock: Int, jury: [Shade], cups: [Int], cupful: Int) -> Fate {
  require cups.size == jury.size
  claim match result {
    :cup(seat) => 0 <= seat < jury.size
      and mind_of(jury[seat], cups[seat], cupful, drop) == :undecided
      and jury[seat].is_under(reach_of_drop(drop), clock)
    :floor => every seat, shade in jury {
      mind_of(shade, cups[seat], cupful, drop) != :undecided
        or not shade.is_under(reach_of_drop(drop), clock)
    }
  }

  for seat, shade in jury {
    is_undecided = mind_of(shade, cups[seat], cupful, drop) == :undecided
    if is_undecided and shade.is_under(reach_of_drop(drop), clock) { return :cup(seat) }
  }

  :floor
}
