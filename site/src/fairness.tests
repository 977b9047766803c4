// What makes a jury fair. The search in lottery.tests picks lots by all of this, and trials.tests
// and speechwriter.tests hold each of the month's juries to its parts.
import random
import ./charges { Charge }
import ./first_juries { figs, living }
import ./hearing { Hearing, majority_of }
import ./jar { jarful }
import ./shade { Shade }
import ./speechwriter { Hold, Timing, play, timing_for }
import ./trades { Trade }
import ./waiting { has_round }

// This asks for more than the rules do, so that no jury only just passes. The quick checks are
// first.
pub fn is_fair(hearing: Hearing, charge: Charge, yesterday: Timing) -> Bool {
  jury = hearing.jury
  if not is_seated_in_order(jury) or not keeps_character(jury, charge) { return false }
  if not jury.all(has_round) { return false }
  if play(hearing, yesterday).votes() + 1 >= majority_of(jury.size) { return false }

  timing = timing_for(hearing)
  play(hearing, timing).votes() == jury.size
    and [3, 20, 100, 500].all(tries => clumsy_losses(hearing, timing, 18, tries: tries) == 0)
    and clumsy_losses(hearing, timing, 6) == 0
    and [40, 1].all(step => not can_be_won_in_one_hold(hearing, step))
}

test "each first jury is fair, unless yesterday's timing wins or its cups are too small" {
  set_time_limit(120s)
  charge = Charge.all[each(0..Charge.all.size)]
  hearing = Hearing(charge.first_jury(), charge.first_cupful)
  expect is_fair(hearing, charge, Timing {})
  expect not is_fair(hearing, charge, timing_for(hearing))
  expect not is_fair(Hearing(charge.first_jury(), 20), charge, Timing {})
}

pub fn is_seated_in_order(jury: [Shade]) -> Bool {
  all_neighbors(jury, (far, near) => near.nearest < far.nearest and near.farthest < far.farthest)
}

// Nobody is quicker than the fisher of the first night's last trial, or in trial I than its potter.
pub fn keeps_character(jury: [Shade], charge: Charge) -> Bool {
  is_arranged = match charge {
    :figs => all_neighbors(jury, (far, near) => near.farthest < far.nearest)
      and jury.all(shade => shade.raised >= 3 * shade.lowered)
    :rooster | :noses | :living =>
      all_neighbors(jury, (far, near) => near.farthest + 10 >= far.nearest)
    :stump => jury.all(shade => shade.farthest - shade.nearest >= 270)
    :snoring => is_chorus(jury)
    :moon =>
      jury[..3].all(far => far.nearest >= 520) and jury[3..].all(near => near.farthest <= 420)
  }

  limit = top_speed(if charge == :figs { figs[1] } else { living[3] })
  is_arranged and jury.all(shade => top_speed(shade) <= limit)
}

// They keep the same time, and their cups rise in a wave.
fn is_chorus(jury: [Shade]) -> Bool {
  lag = jury[1].head_start - jury[0].head_start
  lag > 0 and all_neighbors(jury, (far, near) => {
    is_in_step = (far.lap, far.raised, far.lowered) == (near.lap, near.raised, near.lowered)
    is_in_step and near.head_start == far.head_start + lag
  })
}

// The most that a shade moves in a quarter of a second.
fn top_speed(shade: Shade) -> Int {
  var most = 0
  for clock in 0..shade.lap {
    most = max(most, (shade.distance(clock + 15) - shade.distance(clock)).abs())
  }

  most
}

fn all_neighbors(jury: [Shade], are_fine: fn(Shade, Shade) -> Bool) -> Bool {
  for seat in 1..jury.size {
    if not are_fine(jury[seat - 1], jury[seat]) { return false }
  }

  true
}

pub fn clumsy_losses(hearing: Hearing, timing: Timing, most: Int, tries: Int = 500) -> Int {
  seeds = List.filled_by(tries, seed => seed)
  seeds.count(seed => not play(hearing, clumsy_timing(timing, most, seed)).has_majority())
}

// A timing with each press up to `most` ticks early or late. Each keeps its length,
// since spending more or less water would move all the later aim.
fn clumsy_timing(timing: Timing, most: Int, seed: Int) -> Timing {
  var hand = random.new(seed)
  holds = timing.holds.map(hold => {
    slip = hand.below(2 * most + 1) - most
    Hold { from: hold.from + slip, to: hold.to + slip }
  })

  Timing { holds }
}

fn can_be_won_in_one_hold(hearing: Hearing, step: Int) -> Bool {
  for i in 0..=600 / step {
    if play(hearing, unbroken_hold(i * step)).has_majority() { return true }
  }

  false
}

// The hold goes on until the jar is dry.
pub fn unbroken_hold(from: Int) -> Timing { Timing { holds: [Hold { from, to: from + jarful }] } }

// No two nights may give a charge juries that are alike.
pub fn are_alike(a: [Shade], b: [Shade]) -> Bool {
  trades_of(a) == trades_of(b) or a.map(beat) == b.map(beat) or a.map(rhythm) == b.map(rhythm)
}

pub fn trades_of(jury: [Shade]) -> List<Trade> { jury.map(shade => shade.trade) }

fn beat(shade: Shade) -> (Int, Int) { (shade.nearest, shade.farthest) }

fn rhythm(shade: Shade) -> (Int, Int, Int) { (shade.lap, shade.raised, shade.lowered) }
