// The search for fair lots. Nothing trusts it, since the juries that it finds are proved and
// tested.
import ./hearing { Cupful, Hearing, majority_of }
import ./juries { is_seated_in_order, keeps_character }
import ./speechwriter { Timing, clumsy_losses, play, timing_for, unbroken_hold }
import ./waiting { has_round }

// The first lot from this one on that gives a fair jury, on whom yesterday's timing is wasted.
fn next_fair_lot(from: Int, charge: Charge, cupful: Cupful, yesterday: Timing) -> Int {
  var lot = from
  while not is_fair(Hearing(draw_jury(charge, lot), cupful), charge, yesterday) { lot += 1 }

  lot
}

// This asks for more than the rules do, so that no jury only just passes. The quick checks are
// first.
fn is_fair(hearing: Hearing, charge: Charge, yesterday: Timing) -> Bool {
  jury = hearing.jury
  if not is_seated_in_order(jury) or not keeps_character(jury, charge) { return false }
  if not jury.all(has_round) { return false }
  if play(hearing, yesterday).votes() + 1 >= majority_of(jury.size) { return false }

  timing = timing_for(hearing)
  play(hearing, timing).votes() == jury.size
    and [3, 20, 100, 500].all(tries => clumsy_losses(hearing, timing, 18, tries: tries) == 0)
    and clumsy_losses(hearing, timing, 6) == 0
    and [40, 1].all(step => not can_be_won_in_one_hold(hearing, step))
}

fn can_be_won_in_one_hold(hearing: Hearing, step: Int) -> Bool {
  for i in 0..=600 / step {
    if play(hearing, unbroken_hold(i * step)).has_majority() { return true }
  }

  false
}

test "any lot gives a full jury of different trades, inside the picture" (
  charge: Charge,
  lot: Int,
) {
  jury = draw_jury(charge, lot)
  expect jury.size == charge.first_jury().size
  expect Set.of(jury.map(shade => shade.trade)).size == jury.size
  for shade in jury {
    expect 20 <= shade.nearest < shade.farthest <= 910

    // The cup keeps time with the walk, and stays down for longer than a drop flies.
    expect 2 * shade.lap % (shade.raised + shade.lowered) == 0 and shade.lowered > 54
  }
}

test "the search passes each first jury, unless yesterday's timing wins or its cups are too small" {
  set_time_limit(120s)
  charge = Charge.all[each(0..Charge.all.size)]
  hearing = Hearing(charge.first_jury(), charge.first_cupful)
  expect is_fair(hearing, charge, Timing {})
  expect not is_fair(hearing, charge, timing_for(hearing))
  expect not is_fair(Hearing(charge.first_jury(), 20), charge, Timing {})
}
