// What's true of all 210 juries.
import ./fairness { are_alike, is_seated_in_order, keeps_character, unbroken_hold }
import ./first_juries { figs, living, moon, noses, rooster, snoring, stump }
import ./jar { jarful, reach_of_drop }
import ./shade { cup_radius }
import ./speechwriter { play }

// The most ticks that it takes, in ten minutes, for this shade's raised cup to be under a spot
// again.
fn longest_absence(shade: Shade, spot: Int) -> Int {
  var last_seen = 0, longest = 0
  for clock in 0..=36_000 {
    longest = max(longest, clock - last_seen)
    if shade.is_under(spot, clock) { last_seen = clock }
  }

  longest
}

test "every cup is back at each end and the middle of its beat within 15 seconds" {
  for shade in all_trials[each(0..all_trials.size)].jury() {
    (near, far) = (shade.nearest - cup_radius, shade.farthest + cup_radius)
    for spot in [near, (near + far) / 2, far] { expect longest_absence(shade, spot) <= 900 }
  }
}

// The earlier seat gets a drop that two cups are under.
test "every jury is seated from the farthest to the nearest" {
  expect is_seated_in_order(all_trials[each(0..all_trials.size)].jury())
}

test "every jury keeps its charge's character" {
  trial = all_trials[each(0..all_trials.size)]
  expect keeps_character(trial.jury(), trial.charge)
}

test "the juries are the size that they were when the players' votes were saved" {
  for night in all_trials.chunks(7) {
    expect night.map(trial => trial.jury().size) == [5, 5, 3, 7, 7, 7, 9]
  }
}

test "every jury is odd, has no trade twice, and ends with someone who can catch the last drop" {
  jury = all_trials[each(0..all_trials.size)].jury()
  expect jury.size % 2 == 1 and Set.of(jury.map(shade => shade.trade)).size == jury.size
  expect jury[jury.size - 1].nearest - cup_radius <= reach_of_drop(jarful - 1)
}

test "one unbroken hold loses, at whichever tick of the first ten seconds it begins" {
  set_time_limit(120s)
  trial = all_trials[each(0..all_trials.size)]
  for from in 0..=600 {
    hearing = play(trial.open(), unbroken_hold(from))
    expect hearing.is_over() and not hearing.has_majority()
  }
}

test "the thirty nights give each charge thirty lists of trades, of beats and of rhythms" {
  charge = Charge.all[each(0..Charge.all.size)]
  month = all_trials.filter(trial => trial.charge == charge).map(trial => trial.jury())
  expect month.size == 30
  for later, jury in month {
    expect not month[..later].any(earlier => are_alike(earlier, jury))
  }
}

test "the first night's juries are the ones that were tuned by hand" {
  first_night = all_trials[..7].map(trial => trial.jury())
  expect first_night == [figs, rooster, stump, noses, snoring, moon, living]
}

// A change to a first jury, the lottery or Stet's random numbers would redraw the whole month.
test "the month's juries are the ones that players have met" {
  var checksum = 0
  for shade in all_trials.flat_map(trial => trial.jury()) {
    Shade { trade, nearest, farthest, lap, raised, lowered, head_start } = shade
    for number in [Int(trade), nearest, farthest, lap, raised, lowered, head_start] {
      checksum = (checksum * 10_007 + number) % 1_000_000_007
    }
  }

  expect checksum == 706_106_079
}
