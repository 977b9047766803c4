// The search for fair lots. Nothing trusts it, since the juries that it finds are proved and
// tested.
import ./hearing { Cupful, Hearing, majority_of }
import ./lots { first_drawn_night, lot_for }
import ./speechwriter { Timing, clumsy_losses, play, timing_for, unbroken_hold, winning_timing }
import ./trials { Trial, are_alike, is_seated_in_order, keeps_character, trades_of }
import ./waiting { has_round }

// The first lot after yesterday's that gives a fair jury, unlike any earlier night's.
fn next_fair_lot(trial: Trial) -> Int {
  Trial { night, charge } = trial
  earlier = List.filled_by(night - 1, i => Trial(i + 1, charge).jury())
  yesterday = winning_timing(Trial(night - 1, charge))
  var lot = if night == first_drawn_night { 0 } else { lot_for(night - 1, charge) + 1 }
  loop {
    hearing = Hearing(draw_jury(charge, lot), trial.cupful())
    is_new = not earlier.any(jury => are_alike(jury, hearing.jury))
    if is_new and is_fair(hearing, charge, yesterday) { return lot }
    lot += 1
  }
}

// This asks for more than the rules do, so that no jury only just passes. The quick checks are
// first.
fn is_fair(hearing: Hearing, charge: Charge, yesterday: Timing) -> Bool {
  jury = hearing.jury
  if not is_seated_in_order(jury) or not keeps_character(jury, charge) { return false }
  if not jury.all(has_round) { return false }
  if play(hearing, yesterday).votes() + 1 >= majority_of(jury.size) { return false }

  timing = timing_for(hearing)
  play(hearing, timing).votes() == jury.size
    and [3, 20, 100, 500].all(tries => clumsy_losses(hearing, timing, 18, tries: tries) == 0)
    and clumsy_losses(hearing, timing, 6) == 0
    and [40, 1].all(step => not can_be_won_in_one_hold(hearing, step))
}

fn can_be_won_in_one_hold(hearing: Hearing, step: Int) -> Bool {
  for i in 0..=600 / step {
    if play(hearing, unbroken_hold(i * step)).has_majority() { return true }
  }

  false
}

test "any lot gives a full jury of different trades, inside the picture" (
  charge: Charge,
  lot: Int,
) {
  jury = draw_jury(charge, lot)
  expect jury.size == charge.first_jury().size
  expect Set.of(trades_of(jury)).size == jury.size
  for shade in jury {
    expect 20 <= shade.nearest < shade.farthest <= 910

    // The cup keeps time with the walk, and stays down for longer than a drop flies.
    expect 2 * shade.lap % (shade.raised + shade.lowered) == 0 and shade.lowered > 54
  }
}

test "the search passes each first jury, unless yesterday's timing wins or its cups are too small" {
  set_time_limit(120s)
  charge = Charge.all[each(0..Charge.all.size)]
  hearing = Hearing(charge.first_jury(), charge.first_cupful)
  expect is_fair(hearing, charge, Timing {})
  expect not is_fair(hearing, charge, timing_for(hearing))
  expect not is_fair(Hearing(charge.first_jury(), 20), charge, Timing {})
}

test "the search finds the third night's lots from the second's" {
  set_time_limit(120s)
  charge = Charge.all[each(0..Charge.all.size)]
  expect next_fair_lot(Trial(3, charge)) == lot_for(3, charge)
}
