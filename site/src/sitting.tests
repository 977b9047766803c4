import ./trials { all_trials }

fn Sitting.run(edit self, ticks: Int, is_held: Bool) {
  for _ in 0..ticks { @tick(is_held) }
}

test "no water runs until the jury is down" {
  var sitting = Sitting(Trial(1, :figs))
  sitting.run(500, is_held: true)
  sitting.summon()
  sitting.run(120, is_held: true)
  expect sitting.phase == :pleading and sitting.hearing.water() == 1200
  sitting.summon()
  sitting.tick(true)
  expect sitting.hearing.water() == 1199
}

test "the verdict comes two seconds after the last drop is down" {
  var sitting = Sitting(Trial(1, :figs))
  sitting.summon()
  sitting.run(120 + 1200 + 54 + 119, is_held: true)
  expect sitting.phase == :count
  sitting.tick(false)
  expect sitting.phase == :verdict
}

test "the speechwriter wins, whatever the button does" {
  var sitting = Sitting(all_trials[each(0..all_trials.size)], speaker: :speechwriter)
  sitting.summon()
  sitting.run(120 * ticks_per_second, is_held: each(true, false))
  expect sitting.phase == :verdict and sitting.hearing.has_majority()
}

// The winning timings are proved of a bare hearing, so the ceremony mustn't change how one plays.
test "the same presses give the same hearing, with or without the ceremony" (
  trial: Trial,
  spells: List<u8>,
) {
  var sitting = Sitting(trial), hearing = trial.open()
  sitting.summon()
  sitting.run(120, is_held: true)
  for i, ticks in spells {
    sitting.run(ticks, is_held: i % 2 == 0)
    for _ in 0..ticks { hearing.tick(i % 2 == 0) }
  }

  expect sitting.hearing == hearing
}

test "a juror's decision is timed from the tick on which it was made" {
  var sitting = Sitting(Trial(1, :figs))
  sitting.summon()
  while sitting.hearing.mind(0) == :undecided {
    expect sitting.since_decided(0) is none
    sitting.tick(true)
  }

  sitting.run(30, is_held: false)
  expect sitting.since_decided(0) == 30
}
