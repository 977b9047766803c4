import ./trials { all_trials }

test "a trial is closed by a majority, and not before" {
  var record = Record {}
  for (votes, standing) in [(2, Standing.open), (3, Standing.acquitted), (5, Standing.unanimous)] {
    record.add(Trial(1, :figs), votes)
    expect record.standing(Trial(1, :figs)) == standing
  }

  expect record.opening() == Trial(1, :rooster)
}

test "a bare majority is enough to move on, and a month that's all won opens at its start" {
  var record = Record {}
  for trial in all_trials {
    expect record.opening() == trial
    record.add(trial, majority_of(trial.jury().size))
  }

  expect record.opening() == Trial(1, :figs)
}

test "the page opens in the highest night that has a vote, though earlier ones aren't won" {
  var record = Record {}
  record.add(Trial(12, :moon), 1)
  record.add(Trial(4, :figs), 3)
  record.add(Trial(20, :figs), 0)
  expect record.opening() == Trial(12, :figs)
}

test "after a last night that's all won, the page goes round to the first trial that isn't" {
  var record = Record {}
  for trial in all_trials[203..] + all_trials[..9] { record.add(trial, trial.jury().size) }
  expect record.opening() == Trial(2, :stump)
}

test "a vote is saved and read back for its own night and trial alone" (trial: Trial) {
  var record = Record {}
  record.add(trial, 2)
  read_back = json.decode<Record>(json.encode(record))
  for other in all_trials {
    expect read_back.best(other) == if other == trial { 2 } else { 0 }
  }
}

test "a night adds up its own votes, and is marked when all seven trials are won" {
  var record = Record {}
  for trial in all_trials[7..14] {
    expect record.night_standing(2) == :open and record.first_to_hear(2) == trial
    record.add(trial, if trial.charge == :moon { 6 } else { trial.jury().size })
  }

  expect record.trials_won(2) == 7 and record.votes(2) == 42
  expect record.night_standing(2) == :acquitted and record.first_to_hear(2) == Trial(2, :figs)
  record.add(Trial(2, :moon), 7)
  expect record.votes(2) == votes_in_a_night and record.night_standing(2) == :unanimous
  expect record.votes(1) == 0 and record.trials_won(3) == 0
}
