import ./trials { all_trials }

fn Sitting.run(edit self, ticks: Int, is_held: Bool) {
  for _ in 0..ticks { @tick(is_held) }
}

test "no water runs until the jury is down" {
  var sitting = Sitting(Trial(1, :figs))
  sitting.run(500, is_held: true)
  sitting.summon()
  sitting.run(120, is_held: true)
  expect sitting.phase == :pleading and sitting.hearing.water() == 1200
  sitting.summon()
  sitting.tick(true)
  expect sitting.hearing.water() == 1199
}

test "the verdict comes two seconds after the last drop is down" {
  var sitting = Sitting(Trial(1, :figs))
  sitting.summon()
  sitting.run(120 + 1200 + 54 + 119, is_held: true)
  expect sitting.phase == :count
  sitting.tick(false)
  expect sitting.phase == :verdict
}

test "the speechwriter wins, whatever the button does" {
  var sitting = Sitting(all_trials[each(0..all_trials.size)], speaker: :speechwriter)
  sitting.summon()
  sitting.run(120 * ticks_per_second, is_held: each(true, false))
  expect sitting.phase == :verdict and sitting.hearing.has_majority()
}

// The winning timings are proved of a bare hearing, so the ceremony mustn't change how one plays.
test "the same presses give the same hearing, with or without the ceremony" (
  trial: Trial,
  spells: List<u8>,
) {
  var sitting = Sitting(trial), hearing = trial.open()
  sitting.summon()
  sitting.run(120, is_held: true)
  for i, ticks in spells {
    sitting.run(ticks, is_held: i % 2 == 0)
    for _ in 0..ticks { hearing.tick(i % 2 == 0) }
  }

  expect sitting.hearing == hearing
}

test "a juror's decision is timed from the tick on which it was made" {
  var sitting = Sitting(Trial(1, :figs))
  sitting.summon()
  while sitting.hearing.mind(0) == :undecided {
    expect sitting.since_decided(0) is none
    sitting.tick(true)
  }

  sitting.run(30, is_held: false)
  expect sitting.since_decided(0) == 30
}

// The speechwriter's speech, this long after the jury was called.
fn shown(trial: Trial, ticks: Int) -> Sitting {
  var sitting = Sitting(trial, speaker: :speechwriter)
  sitting.summon()
  sitting.run(ticks, is_held: false)
  sitting
}

// Takes the cord after this long, or else at the last tick when there's one to take.
fn taken(trial: Trial, ticks: Int) -> Sitting {
  var scout = shown(trial, 1), last = 0
  while last < ticks and scout.has_cord_to_take() {
    scout.tick(false)
    last += 1
  }

  var sitting = shown(trial, last)
  sitting.take_cord()
  sitting
}

// No speech of his lasts two minutes.
type Watch = Int where 0 <= it <= 120 * ticks_per_second

test "a speech that's taken over plays as if one hand had made his presses and then the player's" (
  trial: Trial,
  watch: Watch,
  spells: List<u8>,
) {
  set_time_limit(120s)
  var sitting = taken(trial, watch), hearing = trial.open()
  sitting.run(max(120 - watch, 0), is_held: true)
  timing = winning_timing(trial)
  for clock in 0..sitting.hearing.clock { hearing.tick(timing.is_held(clock)) }
  for i, ticks in spells {
    sitting.run(ticks, is_held: i % 2 == 1)
    for _ in 0..ticks { hearing.tick(i % 2 == 1) }
  }

  expect sitting.speaker == :player and sitting.hearing == hearing
}

test "there's a cord to take until the tick on which the last shade is won" {
  // The fisher's cup fills at 2000, with water left.
  (ticks, speaker) = each((1999, Speaker.player), (2000, Speaker.speechwriter))
  var sitting = shown(Trial(1, :stump), 120 + ticks)
  sitting.take_cord()
  expect sitting.speaker == speaker and sitting.hearing.water() > 0
}

test "the cord can be taken with one drop in the jar, and not with none" {
  (water, speaker) = each((1, Speaker.player), (0, Speaker.speechwriter))
  var sitting = shown(Trial(1, :rooster), 0)
  while sitting.hearing.water() > water { sitting.tick(false) }
  sitting.take_cord()
  expect sitting.speaker == speaker and sitting.hearing.minds().has(:undecided)
}

test "a vote is the speechwriter's if he poured its last drop, even one that's still in the air" {
  // The oarsman's cup fills at 269, with the drop that left at 215.
  (ticks, own_votes) = each((0, 1), (214, 1), (215, 0), (268, 0), (269, 0))
  var sitting = taken(Trial(1, :stump), 120 + ticks)
  sitting.run(300, is_held: true)
  expect sitting.hearing.votes() == 1 and sitting.player_votes() == own_votes
}

test "the player's votes are those that wouldn't have come by keeping silent" (
  trial: Trial,
  watch: Watch,
) {
  set_time_limit(120s)
  var silent = taken(trial, watch), sitting = copy silent
  silent.run(2 * ticks_per_second, is_held: false)
  timing = winning_timing(trial)
  while sitting.phase != :verdict { sitting.tick(timing.is_held(sitting.hearing.clock)) }
  expect silent.player_votes() == 0
  expect sitting.player_votes() == trial.jury().size - silent.hearing.votes()
}

test "the drops that are in the air when the cord is taken come down as they would have" {
  var sitting = taken(Trial(23, :living), 120 + 60)
  sitting.run(300, is_held: false)
  hearing = sitting.hearing
  cobbler = hearing.jury.find_where(shade => shade.trade == :cobbler) else panic("no cobbler")
  expect hearing.water() == 1140 and hearing.cups[cobbler] == 45 and hearing.spilled == 15
}
