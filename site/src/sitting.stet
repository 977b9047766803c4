// A trial from the reading of the charge to the verdict, which is a hearing and its ceremony.
import ./hearing { Fate, Hearing }
import ./jar { Water, jarful, ticks_per_second }
import ./speechwriter { winning_timing }
import ./trials { Trial }

// The jurors step down from their signs in the summons, and the last climb back in the count.
pub type Phase = charge | summons | pleading | count | verdict

pub type Speaker = player | speechwriter

pub const ceremony_ticks = 2 * ticks_per_second

pub type Sitting {
  pub readonly trial: Trial,
  // Who has the cord now.
  pub readonly speaker: Speaker,
  pub readonly hearing: Hearing,
  pub readonly phase: Phase = :charge,
  pub readonly ticks_in_phase: Int = 0,
  // When each seat made up its mind, by the hearing's clock.
  decided_at: Map<Int, Int> = Map(),
  // How many drops had left the jar when the player took the cord.
  taken_after: Water = 0,
}
  claim @hearing.jury == @trial.jury() and @hearing.cupful == @trial.cupful()
  // The jar is full until the jury is down.
  claim if @phase is :charge | :summons { @hearing.water() == jarful and @hearing.clock == 0 }
  // The votes are counted as soon as the whole jar is in cups or on the floor, and no sooner.
  claim (@phase is :count | :verdict) == (@hearing.cups.sum() + @hearing.spilled == jarful)
  claim if @phase is :summons | :count { 0 <= @ticks_in_phase < ceremony_ticks }
  claim @taken_after <= @hearing.poured_at.size
  // Nobody can carry a speech's votes to another trial.
  claim every method { @trial == old @trial }
  // The cord never goes back to the speechwriter, and no more of the water becomes his.
  claim every method {
    if old @speaker == :player { @speaker == :player and @taken_after == old @taken_after }
  }
  // Water runs only while pleading.
  claim every pub method {
    old @phase == :pleading or @hearing.water() == old @hearing.water()
  }

pub fn Sitting.new(trial: Trial, speaker: Speaker = :player) -> Sitting {
  claim result.trial == trial and result.speaker == speaker and result.phase == :charge
  claim result.speechwriter_drops() == 0

  Sitting { trial, speaker, hearing: trial.open() }
}

pub fn Sitting.summon(edit self) {
  claim if old @phase == :charge { @phase == :summons } else { identical(self, old self) }
  claim @speaker == old @speaker

  if @phase != :charge { return }
  @phase = :summons
  @ticks_in_phase = 0
}

pub fn Sitting.has_cord_to_take(self) -> Bool {
  @speaker == :speechwriter and match @phase {
    :summons => true
    :pleading => @hearing.water() > 0 and @hearing.minds().has(:undecided)
    :charge | :count | :verdict => false
  }
}

pub fn Sitting.take_cord(edit self) {
  spec is_anything_left = old @hearing.water() > 0 and (old @hearing).minds().has(:undecided)
  spec is_taken = old @phase == :summons or (old @phase == :pleading and is_anything_left)
  claim @speaker == if is_taken { :player } else { old @speaker }
  claim (@speaker != old @speaker) == old @has_cord_to_take()

  // No drop and no shade moves, and a summons doesn't begin again.
  claim identical(@hearing, old @hearing) and identical(@decided_at, old @decided_at)
  claim @phase == old @phase and @ticks_in_phase == old @ticks_in_phase

  // What he has poured stays his.
  claim @speechwriter_drops() == old @speechwriter_drops()

  if not @has_cord_to_take() { return }
  @taken_after = @hearing.poured_at.size
  @speaker = :player
}

// His drops are the first to leave the jar.
fn Sitting.speechwriter_drops(self) -> Water {
  if @speaker == :speechwriter { @hearing.poured_at.size } else { @taken_after }
}

// A vote belongs to whoever poured the drop that filled the cup, whenever that came down.
pub fn Sitting.player_votes(self) -> Int {
  spec his_fates = @hearing.fates[..min(@speechwriter_drops(), @hearing.fates.size)]
  claim result == @hearing.votes() - cups_filled(his_fates, @hearing.jury.size, @hearing.cupful)

  // Nobody earns a vote just by watching.
  claim if @speechwriter_drops() == @hearing.poured_at.size { result == 0 }

  // A player who poured every drop keeps every vote.
  claim if @speechwriter_drops() == 0 { result == @hearing.votes() }

  own_fates = @hearing.fates[min(@speechwriter_drops(), @hearing.fates.size)..]
  var votes = 0
  for seat, mind in @hearing.minds() {
    invariant votes + cups_filled(his_fates, seat, @hearing.cupful)
      == @hearing.minds()[..seat].count(it => it == :won)

    spec his = his_fates.count(fate => fate == :cup(seat))
    spec own = own_fates.count(fate => fate == :cup(seat))
    prove his + own == @hearing.cups[seat] and (own > 0) == own_fates.has(:cup(seat))

    if mind == :won and own_fates.has(:cup(seat)) { votes += 1 }
  }

  votes
}

spec fn cups_filled(fates: [Fate], seats: Int, cupful: Int) -> Int {
  range_list(0, seats).count(seat => fates.count(fate => fate == :cup(seat)) >= cupful)
}

pub fn Sitting.tick(edit self, is_held: Bool) {
  // The button works the spout for the player, and does nothing while the speechwriter has it.
  spec is_pulled = match old @speaker {
    :player => is_held
    :speechwriter => winning_timing(old @trial).is_held(old @hearing.clock)
  }

  claim if old @phase == :pleading and old @hearing.water() > 0 {
    is_running = is_pulled or not @hearing.minds().has(:undecided)
    @hearing.water() == old @hearing.water() - if is_running { 1 } else { 0 }
  }

  claim if old @phase == :pleading { @hearing.clock == old @hearing.clock + 1 }

  // The hearing can't tell whose hand is on the cord.
  claim if old @phase == :pleading { @hearing == after_tick(old @hearing, is_pulled) }

  // The cord doesn't change hands by itself, and a drop is his only if he has it.
  claim @speaker == old @speaker
  claim @speechwriter_drops() - old @speechwriter_drops()
    == if @speaker == :player { 0 } else { old @hearing.water() - @hearing.water() }

  // The phases come in order, and a charge waits for the player.
  claim if @phase == old @phase { @ticks_in_phase == old @ticks_in_phase + 1 }
  claim if @phase != old @phase { old @phase != :charge and Int(@phase) == Int(old @phase) + 1 }

  // No vote is lost, and none changes once they're being counted.
  claim @hearing.votes() >= old @hearing.votes()
  claim if old @phase is :count | :verdict { @hearing.cups == old @hearing.cups }

  match @phase {
    :charge | :summons => {}
    :pleading => {
      @hearing.tick(@is_speaking(is_held))
      note_decisions(edit @decided_at, @hearing)
    }
    // The hearing's clock runs on, so that the last splashes can settle.
    :count | :verdict => @hearing.tick(false)
  }

  ticks = @ticks_in_phase + 1
  next = phase_after(@phase, ticks == ceremony_ticks, @hearing.is_over())
  @ticks_in_phase = if next == @phase { ticks } else { 0 }
  @phase = next
}

spec fn after_tick(before: Hearing, is_pulled: Bool) -> Hearing {
  var hearing = before
  hearing.tick(is_pulled)
  hearing
}

// How long ago a juror was won or passed over.
pub fn Sitting.since_decided(self, seat: Int) -> Int? {
  @decided_at.get(seat).map(time => @hearing.clock - time)
}

fn Sitting.is_speaking(self, is_held: Bool) -> Bool {
  match @speaker {
    :player => is_held
    :speechwriter => winning_timing(@trial).is_held(@hearing.clock)
  }
}

fn note_decisions(edit decided_at: Map<Int, Int>, hearing: Hearing) {
  for seat, mind in hearing.minds() {
    if mind != :undecided and not decided_at.has(seat) { decided_at[seat] = hearing.clock }
  }
}

table phase_after(phase: Phase, is_ceremony_over: Bool, is_jar_down: Bool) -> Phase {
  :summons  | true | _    => :pleading
  :pleading | _    | true => :count
  :count    | true | _    => :verdict
  _         | _    | _    => phase
}
