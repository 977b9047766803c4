// The best that the player has done in each trial, which the browser keeps.
import json { Json }
import ./hearing { majority_of }
import ./trials { Trial, all_trials }

pub table Standing | label: Str {
  open             | "not yet won"
  acquitted        | "acquitted"
  unanimous        | "remembered by all"
}

pub type Record { best_votes: Map<Text, Int> = Map() }
  // Playing again never costs anyone a verdict.
  claim every method {
    every other: Trial { @best(other) >= (old self).best(other) }
  }

pub Record is Json

pub fn Record.new() -> Record { Record {} }

// The first night's keys are the ones from when it was the only night. Every night is in the one
// map, so a tab that still has that page open keeps the later nights' votes when it saves.
fn key_of(trial: Trial) -> Text {
  if trial.night == 1 { trial.charge.name } else { "{trial.charge.name} {trial.night}" }
}

pub fn Record.best(self, trial: Trial) -> Int { @best_votes.get(key_of(trial)) else 0 }

pub fn Record.add(edit self, trial: Trial, votes: Int) {
  claim @best(trial) == max(votes, old @best(trial))
  claim every other: Trial { other == trial or @best(other) == (old self).best(other) }

  if votes > @best(trial) { @best_votes[key_of(trial)] = votes }
}

pub fn Record.standing(self, trial: Trial) -> Standing {
  spec against = trial.jury().size - @best(trial)
  claim (result == :open) == (@best(trial) <= against)
  claim (result == :unanimous) == (against <= 0)

  jurors = trial.jury().size
  if @best(trial) >= jurors { return :unanimous }
  if @best(trial) >= majority_of(jurors) { :acquitted } else { :open }
}

pub fn Record.first_open(self) -> Trial? {
  claim if result is some(first) { @standing(first) == :open }
  claim every trial: Trial {
    if @standing(trial) == :open { result is some(first) and first.place() <= trial.place() }
  }

  all_trials.first_where(trial => @standing(trial) == :open)
}

test "a trial is closed by a majority, and not before" {
  var record = Record {}
  for (votes, standing) in [(2, Standing.open), (3, Standing.acquitted), (5, Standing.unanimous)] {
    record.add(Trial(1, :figs), votes)
    expect record.standing(Trial(1, :figs)) == standing
  }

  expect record.first_open() == Trial(1, :rooster)
}

test "a bare majority is enough to move on, and a month that's all won has no open trial" {
  var record = Record {}
  for trial in all_trials {
    expect record.first_open() == trial
    record.add(trial, majority_of(trial.jury().size))
  }

  expect record.first_open() is none
}
