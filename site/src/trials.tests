import ./first_juries { figs, living, moon, noses, rooster, snoring, stump }
import ./shade { cup_radius }
import ./trades { Trade }

// The most ticks that it takes, in ten minutes, for this shade's raised cup to be under a spot
// again.
fn longest_absence(shade: Shade, spot: Int) -> Int {
  var last_seen = 0, longest = 0
  for clock in 0..=36_000 {
    longest = max(longest, clock - last_seen)
    if shade.is_under(spot, clock) { last_seen = clock }
  }

  longest
}

test "the weaver's cup is back at the last spot where a drop can reach her within 15 seconds" {
  weaver = figs[2]
  expect weaver.trade == :weaver and longest_absence(weaver, weaver.nearest - cup_radius) <= 900
}

test "every cup is back at each end and the middle of its beat within 15 seconds" {
  for shade in all_trials[each(0..all_trials.size)].jury() {
    (near, far) = (shade.nearest - cup_radius, shade.farthest + cup_radius)
    for spot in [near, (near + far) / 2, far] { expect longest_absence(shade, spot) <= 900 }
  }
}

// The earlier seat gets a drop that two cups are under.
test "every jury is seated from the farthest to the nearest" {
  expect is_seated_in_order(all_trials[each(0..all_trials.size)].jury())
}

pub fn is_seated_in_order(jury: [Shade]) -> Bool {
  all_neighbors(jury, (far, near) => near.nearest < far.nearest and near.farthest < far.farthest)
}

test "every jury keeps its charge's character" {
  trial = all_trials[each(0..all_trials.size)]
  expect keeps_character(trial.jury(), trial.charge)
}

// Nobody is quicker than the fisher of the first night's last trial, or in trial I than its potter.
pub fn keeps_character(jury: [Shade], charge: Charge) -> Bool {
  is_arranged = match charge {
    :figs => all_neighbors(jury, (far, near) => near.farthest < far.nearest)
      and jury.all(shade => shade.raised >= 3 * shade.lowered)
    :rooster | :noses | :living =>
      all_neighbors(jury, (far, near) => near.farthest + 10 >= far.nearest)
    :stump => jury.all(shade => shade.farthest - shade.nearest >= 270)
    :snoring => is_chorus(jury)
    :moon =>
      jury[..3].all(far => far.nearest >= 520) and jury[3..].all(near => near.farthest <= 420)
  }

  limit = top_speed(if charge == :figs { figs[1] } else { living[3] })
  is_arranged and jury.all(shade => top_speed(shade) <= limit)
}

// They keep the same time, and their cups rise in a wave.
fn is_chorus(jury: [Shade]) -> Bool {
  lag = jury[1].head_start - jury[0].head_start
  lag > 0 and all_neighbors(jury, (far, near) => {
    is_in_step = (far.lap, far.raised, far.lowered) == (near.lap, near.raised, near.lowered)
    is_in_step and near.head_start == far.head_start + lag
  })
}

// The most that a shade moves in a quarter of a second.
fn top_speed(shade: Shade) -> Int {
  var most = 0
  for clock in 0..shade.lap {
    most = max(most, (shade.distance(clock + 15) - shade.distance(clock)).abs())
  }

  most
}

fn all_neighbors(jury: [Shade], are_fine: fn(Shade, Shade) -> Bool) -> Bool {
  for seat in 1..jury.size {
    if not are_fine(jury[seat - 1], jury[seat]) { return false }
  }

  true
}

test "the juries are the size that they were when the players' votes were saved" {
  for night in all_trials.chunks(7) {
    expect night.map(trial => trial.jury().size) == [5, 5, 3, 7, 7, 7, 9]
  }
}

pub fn trades_of(jury: [Shade]) -> List<Trade> { jury.map(shade => shade.trade) }

test "the thirty nights give each charge thirty lists of trades, of beats and of rhythms" {
  charge = Charge.all[each(0..Charge.all.size)]
  month = all_trials.filter(trial => trial.charge == charge).map(trial => trial.jury())
  expect month.size == 30
  for later, jury in month {
    expect not month[..later].any(earlier => are_alike(earlier, jury))
  }
}

pub fn are_alike(a: [Shade], b: [Shade]) -> Bool {
  trades_of(a) == trades_of(b) or a.map(beat) == b.map(beat) or a.map(rhythm) == b.map(rhythm)
}

fn beat(shade: Shade) -> (Int, Int) { (shade.nearest, shade.farthest) }

fn rhythm(shade: Shade) -> (Int, Int, Int) { (shade.lap, shade.raised, shade.lowered) }

test "the first night's juries are the ones that were tuned by hand" {
  first_night = all_trials[..7].map(trial => trial.jury())
  expect first_night == [figs, rooster, stump, noses, snoring, moon, living]
}

// A change to a first jury, the lottery or Stet's random numbers would redraw the whole month.
test "the month's juries are the ones that players have met" {
  var checksum = 0
  for shade in all_trials.flat_map(trial => trial.jury()) {
    Shade { trade, nearest, farthest, lap, raised, lowered, head_start } = shade
    for number in [Int(trade), nearest, farthest, lap, raised, lowered, head_start] {
      checksum = (checksum * 10_007 + number) % 1_000_000_007
    }
  }

  expect checksum == 706_106_079
}
