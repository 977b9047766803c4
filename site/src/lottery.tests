// The search for fair lots. Nothing trusts it, since the juries that it finds are proved and
// tested.
import ./fairness { are_alike, is_fair, trades_of }
import ./hearing { Hearing }
import ./lots { first_drawn_night, lot_for }
import ./speechwriter { winning_timing }
import ./trials { Trial }

// The first lot after yesterday's that gives a fair jury, unlike any earlier night's.
fn next_fair_lot(trial: Trial) -> Int {
  Trial { night, charge } = trial
  earlier = List.filled_by(night - 1, i => Trial(i + 1, charge).jury())
  yesterday = winning_timing(Trial(night - 1, charge))
  var lot = if night == first_drawn_night { 0 } else { lot_for(night - 1, charge) + 1 }
  loop {
    hearing = Hearing(draw_jury(charge, lot), trial.cupful())
    is_new = not earlier.any(jury => are_alike(jury, hearing.jury))
    if is_new and is_fair(hearing, charge, yesterday) { return lot }
    lot += 1
  }
}

test "any lot gives a full jury of different trades, inside the picture" (
  charge: Charge,
  lot: Int,
) {
  jury = draw_jury(charge, lot)
  expect jury.size == charge.first_jury().size
  expect Set.of(trades_of(jury)).size == jury.size
  for shade in jury {
    expect 20 <= shade.nearest < shade.farthest <= 910

    // The cup keeps time with the walk, and stays down for longer than a drop flies.
    expect 2 * shade.lap % (shade.raised + shade.lowered) == 0 and shade.lowered > 54
  }
}

test "the search finds the third night's lots from the second's" {
  set_time_limit(120s)
  charge = Charge.all[each(0..Charge.all.size)]
  expect next_fair_lot(Trial(3, charge)) == lot_for(3, charge)
}
