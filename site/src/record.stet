// The best that the player has done in each trial, which the browser keeps.
import json { Json }
import ./hearing { majority_of }
import ./trials { Trial }

pub table Standing | label: Str {
  open             | "not yet won"
  acquitted        | "acquitted"
  unanimous        | "remembered by all"
}

// The votes are kept by the trial's name, so that trials can be added or reordered.
pub data Record { best_votes: Map<Text, Int> = Map() }
Record is Json

pub fn Record.best(self, trial: Trial) -> Int { @best_votes.get(trial.name) else 0 }

pub fn Record.add(edit self, trial: Trial, votes: Int) {
  claim @best(trial) == max(votes, old @best(trial))

  // Playing again never costs anyone a verdict.
  claim every other: Trial { @best(other) >= (old self).best(other) }

  if votes > @best(trial) { @best_votes[trial.name] = votes }
}

pub fn Record.standing(self, trial: Trial) -> Standing {
  jurors = trial.jury().size
  if @best(trial) >= jurors { return :unanimous }
  if @best(trial) >= majority_of(jurors) { :acquitted } else { :open }
}

pub fn Record.first_open(self) -> Trial? {
  Trial.all.first_where(trial => @standing(trial) == :open)
}

test "a trial is closed by a majority, and not before" {
  var record = Record {}
  for (votes, standing) in [(2, Standing.open), (3, Standing.acquitted), (5, Standing.unanimous)] {
    record.add(:figs, votes)
    expect record.standing(:figs) == standing
  }

  expect record.first_open() == Trial.rooster
}
