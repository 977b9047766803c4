import ./shade { cup_radius }
import ./trials { all_trials }

// The most ticks that it takes, in ten minutes, for this shade's raised cup to be under a spot
// again.
fn longest_absence(shade: Shade, spot: Int) -> Int {
  var last_seen = 0, longest = 0
  for clock in 0..=36_000 {
    longest = max(longest, clock - last_seen)
    if shade.is_under(spot, clock) { last_seen = clock }
  }

  longest
}

test "the weaver's cup is back at the last spot where a drop can reach her within 15 seconds" {
  weaver = figs[2]
  expect weaver.trade == :weaver and longest_absence(weaver, weaver.nearest - cup_radius) <= 900
}

test "every cup is back at each end and the middle of its beat within 15 seconds" {
  for shade in all_trials[each(0..all_trials.size)].jury() {
    (near, far) = (shade.nearest - cup_radius, shade.farthest + cup_radius)
    for spot in [near, (near + far) / 2, far] { expect longest_absence(shade, spot) <= 900 }
  }
}

// The earlier seat gets a drop that two cups are under.
test "every jury is seated from the farthest to the nearest" {
  jury = all_trials[each(0..all_trials.size)].jury()
  for seat in 1..jury.size {
    expect jury[seat].nearest < jury[seat - 1].nearest
    expect jury[seat].farthest < jury[seat - 1].farthest
  }
}

test "the juries are the size that they were when the players' votes were saved" {
  expect all_trials.map(trial => trial.jury().size) == [5, 5, 3, 7, 7, 7, 9]
}
