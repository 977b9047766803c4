import ./first_juries { juror }
import ./trials { Trial }

// A shade who stands still, with a cup that's up for the first `raised` ticks.
pub fn statue(distance: Int, raised: Int = 5000) -> Shade {
  Shade {
    trade: :potter,
    nearest: distance,
    farthest: distance,
    lap: 1,
    raised,
    lowered: 5000,
    head_start: raised + 5000,
  }
}

fn Hearing.run(edit self, ticks: Int, is_held: Bool) {
  for _ in 0..ticks { @tick(is_held) }
}

fn Hearing.pour_until(edit self, drops_down: Int) {
  while @fates.size < drops_down { @tick(true) }
}

test "silence costs no water" {
  var hearing = Hearing([statue(900)], 10)
  hearing.run(500, is_held: false)
  expect hearing.water() == jarful and hearing.minds() == [:undecided]
}

test "a vote is won as the last drop of the cupful comes down" {
  var hearing = Hearing([statue(900), statue(100)], 10)
  hearing.run(10, is_held: true)
  hearing.run(53, is_held: false)
  expect hearing.cups == [9, 0] and hearing.votes() == 0
  hearing.tick(false)
  expect hearing.minds() == [:won, :undecided] and hearing.spilled == 0
  expect not hearing.has_majority()
}

test "a cup that's lowered while the water is in the air misses it" {
  var hearing = Hearing([statue(900, raised: 60)], 10)
  hearing.run(10, is_held: true)
  hearing.run(100, is_held: false)
  expect hearing.cups == [5] and hearing.spilled == 5
}

test "two cups in one place fill one after the other" {
  var hearing = Hearing([statue(900), statue(900)], 10)
  hearing.run(13, is_held: true)
  hearing.run(100, is_held: false)
  expect hearing.cups == [10, 3]
}

test "exactly enough water is enough, and a shade who never had that catches nothing" {
  // The cup's near rim is at 868. Drop 64 flies 868, and drop 65 flies 867.
  (cupful, at_first, at_last, caught) =
    each((65, Mind.undecided, Mind.won, 65), (66, Mind.passed_over, Mind.passed_over, 0))
  var hearing = Hearing([statue(900), statue(100)], cupful)
  hearing.run(64, is_held: true)
  hearing.run(100, is_held: false)
  expect hearing.mind(0) == at_first
  hearing.tick(true)
  hearing.run(100, is_held: false)
  expect hearing.mind(0) == at_last and hearing.cups == [caught, 0]
}

test "each shade is judged alone, though there isn't water for both" {
  var hearing = Hearing([statue(900), statue(900)], 60)
  hearing.pour_until(5)
  expect hearing.minds() == [:undecided, :undecided]
  hearing.pour_until(6)
  expect hearing.minds() == [:undecided, :passed_over]
}

// An oarsman, a smith and a fisher, who stay as they are when the trials are tuned. The first 571
// drops fly far enough for the oarsman, and the first 931 for the smith.
pub const thirsty_three: List<Shade> = [
  juror(:oarsman, beat: (520, 890), lap: 670, cup: (320, 110), head_start: 560),
  juror(:smith, beat: (250, 610), lap: 720, cup: (420, 100), head_start: 680),
  juror(:fisher, beat: (20, 310), lap: 660, cup: (390, 110), head_start: 240),
]

test "a shade is passed over, and a trial lost, by the first drop that couldn't be spared" {
  var hearing = Hearing(thirsty_three, 210)
  hearing.pour_until(361)
  expect hearing.spilled == 361 and hearing.minds() == [:undecided, :undecided, :undecided]
  hearing.pour_until(362)
  expect hearing.minds() == [:passed_over, :undecided, :undecided]
  hearing.pour_until(721)
  expect hearing.mind(1) == :undecided and not hearing.is_lost()
  hearing.pour_until(722)
  expect hearing.mind(1) == :passed_over and hearing.is_lost()
}

test "a shade who is passed over leaves a drop to the cup behind his" {
  var hearing = Hearing(thirsty_three, 210)
  hearing.run(474, is_held: true)
  hearing.run(100, is_held: false)
  expect reach(hearing.water()) == 560 and hearing.cups == [0, 0, 0]
  while not thirsty_three[..2].all(shade => shade.is_under(560, hearing.clock + 55)) {
    hearing.tick(false)
  }

  hearing.tick(true)
  hearing.run(54, is_held: false)
  expect hearing.cups == [0, 1, 0]
}

test "the votes already won still count toward a majority" {
  // The first is won and the second is passed over, so the third decides it.
  var hearing = Hearing([statue(900), statue(800, raised: 1), statue(100, raised: 1)], 10)
  hearing.run(400, is_held: true)
  expect hearing.minds() == [:won, :passed_over, :undecided] and not hearing.is_lost()
  hearing.run(800, is_held: true)
  expect hearing.minds() == [:won, :passed_over, :passed_over] and hearing.is_lost()
}

test "a tie is lost, and so is a hearing with no jury" {
  var hearing = Hearing([statue(900), statue(800, raised: 1)], 10)
  hearing.run(400, is_held: true)
  expect hearing.votes() == 1 and hearing.is_lost()
  expect Hearing([], 10).is_lost()
}

test "the jar runs out by itself when every mind is made up" {
  var hearing = Hearing([statue(900)], 10)
  hearing.run(10, is_held: true)
  hearing.run(1300, is_held: false)
  expect hearing.is_over() and hearing.spilled == 1190 and hearing.has_majority()
}

test "the jar runs out by itself once the last cup can't be filled, and that keeps its water" {
  var hearing = Hearing([statue(900, raised: 60)], 60)
  hearing.run(10, is_held: true)
  hearing.run(500, is_held: false)
  expect hearing.water() == 1190
  hearing.tick(true)
  hearing.run(1300, is_held: false)
  expect hearing.is_over() and hearing.cups == [5]
}

// The rule as a player would work it out, a drop at a time.
fn plain_mind(shade: Shade, caught: Int, cupful: Int, drops_down: Int) -> Mind {
  var most = caught
  for drop in drops_down..1200 {
    if 16 + (1200 - drop) * 3 / 4 >= shade.nearest - 32 { most += 1 }
  }

  if caught == cupful { :won } else if most < cupful { :passed_over } else { :undecided }
}

test "the cups and the minds agree with a plain count" (trial: Trial, press: u8, pause: u8) {
  var hearing = trial.open(), cups = List.filled(trial.jury().size, 0)
  for drop in 0..1200 {
    minds = List.filled_by(
      cups.size,
      seat => plain_mind(hearing.jury[seat], cups[seat], trial.cupful(), drop),
    )
    while hearing.fates.size == drop {
      expect hearing.minds() == minds
      hearing.tick(hearing.clock % (Int(press) + 1 + pause) <= press)
    }

    for seat, shade in hearing.jury {
      if minds[seat] == :undecided and shade.is_under(16 + (1200 - drop) * 3 / 4, hearing.clock) {
        cups[seat] += 1
        break
      }
    }

    expect hearing.cups == cups
  }
}

test "however the button is worked, the whole jar ends in cups or on the floor" (spells: List<u8>) {
  var hearing = Hearing([statue(800), statue(400, raised: 900), statue(20)], 60)
  for i, ticks in spells { hearing.run(ticks, is_held: i % 2 == 0) }
  hearing.run(jarful + flight_ticks, is_held: true)
  expect hearing.is_over() and hearing.cups.sum() + hearing.spilled == 1200
  expect not hearing.minds().has(:undecided)
}
