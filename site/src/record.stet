// The best that the player has done in each trial, which the browser keeps.
import json { Json }
import ./charges { Charge, first_charge }
import ./hearing { majority_of }
import ./trials { Night, Trial, trial_at, trial_count }

pub table Standing | label: Str {
  open             | "not yet won"
  acquitted        | "acquitted"
  unanimous        | "remembered by all"
}

pub type Record { best_votes: Map<Text, Int> = Map() }
  // Playing again never costs anyone a verdict.
  claim every method {
    every other: Trial { @best(other) >= (old self).best(other) }
  }

pub Record is Json

pub fn Record.new() -> Record { Record {} }

// The first night's keys are the ones from when it was the only night. Every night is in the one
// map, so a tab that still has that page open keeps the later nights' votes when it saves.
fn key_of(trial: Trial) -> Text {
  if trial.night == 1 { trial.charge.name } else { "{trial.charge.name} {trial.night}" }
}

pub fn Record.best(self, trial: Trial) -> Int { @best_votes.get(key_of(trial)) else 0 }

pub fn Record.add(edit self, trial: Trial, votes: Int) {
  claim @best(trial) == max(votes, old @best(trial))
  claim every other: Trial { other == trial or @best(other) == (old self).best(other) }

  if votes > @best(trial) { @best_votes[key_of(trial)] = votes }
}

pub fn Record.standing(self, trial: Trial) -> Standing {
  spec against = trial.jury().size - @best(trial)
  claim (result == :open) == (@best(trial) <= against)
  claim (result == :unanimous) == (against <= 0)

  jurors = trial.jury().size
  if @best(trial) >= jurors { return :unanimous }
  if @best(trial) >= majority_of(jurors) { :acquitted } else { :open }
}

pub const votes_in_a_night = Charge.all.sum(charge => charge.first_jury().size)

pub fn Record.votes(self, night: Night) -> Int {
  Charge.all.sum(charge => @best(Trial(night, charge)))
}

pub fn Record.trials_won(self, night: Night) -> Int {
  Charge.all.count(charge => not @is_open(Trial(night, charge)))
}

// A night stands as well as its worst trial does.
pub fn Record.night_standing(self, night: Night) -> Standing {
  claim (result == :open) == any charge: Charge { @is_open(Trial(night, charge)) }
  claim (result == :unanimous)
    == every charge: Charge { @standing(Trial(night, charge)) == :unanimous }

  standings = Charge.all.map(charge => @standing(Trial(night, charge)))
  if standings.has(:open) {
    :open
  } else if standings.has(:acquitted) {
    :acquitted
  } else {
    :unanimous
  }
}

// The trial that's put up when a night is chosen. The claims here spell out that :figs is the first
// charge, and that there are seven, so that they don't share a slip with the code.
pub fn Record.first_to_hear(self, night: Night) -> Trial {
  claim result.night == night and (@is_open(result) or result.charge == :figs)
  claim every charge: Charge {
    if @is_open(Trial(night, charge)) { @is_open(result) and Int(result.charge) <= Int(charge) }
  }

  Trial(night, Charge.all.first_where(charge => @is_open(Trial(night, charge))) else first_charge)
}

// The trial that the page opens at.
pub fn Record.opening(self) -> Trial {
  spec from = @latest_night()
  claim @is_open(result) or result == Trial(1, :figs)
  claim every trial: Trial {
    if @is_open(trial) {
      @is_open(result) and way_round(from, result) <= way_round(from, trial)
    }
  }

  start = Trial(@latest_night(), first_charge).place()
  for step in 0..trial_count {
    invariant every earlier: Trial { way_round(from, earlier) >= step or not @is_open(earlier) }

    trial = trial_at((start + step) % trial_count)
    if @is_open(trial) { return trial }
  }

  Trial(1, first_charge)
}

// How many trials come before this one, counting from the start of a night and going round.
spec fn way_round(from: Night, trial: Trial) -> Int {
  nights = if trial.night >= from { trial.night - from } else { trial.night + 30 - from }
  nights * 7 + Int(trial.charge)
}

// The highest night that has a vote, or else the first.
fn Record.latest_night(self) -> Night {
  claim result == 1 or any charge: Charge { @best(Trial(result, charge)) > 0 }
  claim every trial: Trial { trial.night <= result or @best(trial) <= 0 }

  for place in reverse 0..trial_count {
    invariant every trial: Trial { trial.place() <= place or @best(trial) <= 0 }

    if @best(trial_at(place)) > 0 { return trial_at(place).night }
  }

  1
}

fn Record.is_open(self, trial: Trial) -> Bool {
  claim result == (2 * @best(trial) <= trial.jury().size)

  @standing(trial) == :open
}
