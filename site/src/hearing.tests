// A shade who stands still, with a cup that's up for the first `raised` ticks.
fn statue(distance: Int, raised: Int = 5000) -> Shade {
  Shade {
    trade: :potter,
    nearest: distance,
    farthest: distance,
    lap: 1,
    raised,
    lowered: 5000,
    head_start: raised + 5000,
  }
}

fn Hearing.run(edit self, ticks: Int, is_held: Bool) {
  for _ in 0..ticks { @tick(is_held) }
}

test "silence costs no water" {
  var hearing = Hearing([statue(900)], 10)
  hearing.run(500, is_held: false)
  expect hearing.water() == jarful and hearing.minds() == [:undecided]
}

test "a vote is won as the last drop of the cupful comes down" {
  var hearing = Hearing([statue(900), statue(100)], 10)
  hearing.run(10, is_held: true)
  hearing.run(53, is_held: false)
  expect hearing.cups == [9, 0] and hearing.votes() == 0
  hearing.tick(false)
  expect hearing.minds() == [:won, :undecided] and hearing.spilled == 0
  expect not hearing.has_majority()
}

test "a cup that's lowered while the water is in the air misses it" {
  var hearing = Hearing([statue(900, raised: 60)], 10)
  hearing.run(10, is_held: true)
  hearing.run(100, is_held: false)
  expect hearing.cups == [5] and hearing.spilled == 5
}

test "two cups in one place fill one after the other" {
  var hearing = Hearing([statue(900), statue(900)], 10)
  hearing.run(13, is_held: true)
  hearing.run(100, is_held: false)
  expect hearing.cups == [10, 3]
}

test "a shade is passed over when the last drop that could reach it is down" {
  // The cup's near rim is at 868. Drop 64 flies 868, and drop 65 flies 867.
  var hearing = Hearing([statue(900), statue(100)], 100)
  hearing.run(64, is_held: true)
  hearing.run(100, is_held: false)
  expect hearing.mind(0) == :undecided
  hearing.tick(true)
  hearing.run(100, is_held: false)
  expect hearing.mind(0) == :passed_over and hearing.cups == [65, 0]
}

test "the votes already won still count toward a majority" {
  // The first is won and the second is passed over, so the third decides it.
  var hearing = Hearing([statue(900), statue(800, raised: 1), statue(100, raised: 1)], 10)
  hearing.run(400, is_held: true)
  expect hearing.minds() == [:won, :passed_over, :undecided] and not hearing.is_lost()
  hearing.run(800, is_held: true)
  expect hearing.minds() == [:won, :passed_over, :passed_over] and hearing.is_lost()
}

test "a tie is lost, and so is a hearing with no jury" {
  var hearing = Hearing([statue(900), statue(800, raised: 1)], 10)
  hearing.run(400, is_held: true)
  expect hearing.votes() == 1 and hearing.is_lost()
  expect Hearing([], 10).is_lost()
}

test "the jar runs out by itself when every mind is made up" {
  var hearing = Hearing([statue(900)], 10)
  hearing.run(10, is_held: true)
  hearing.run(1300, is_held: false)
  expect hearing.is_over() and hearing.spilled == 1190 and hearing.has_majority()
}

test "however the button is worked, the whole jar ends in cups or on the floor" (spells: List<u8>) {
  var hearing = Hearing([statue(800), statue(400, raised: 900), statue(20)], 60)
  for i, ticks in spells { hearing.run(ticks, is_held: i % 2 == 0) }
  hearing.run(jarful + flight_ticks, is_held: true)
  expect hearing.is_over() and hearing.cups.sum() + hearing.spilled == 1200
  expect not hearing.minds().has(:undecided)
}
