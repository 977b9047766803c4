fn Sitting.run(edit self, ticks: Int, is_held: Bool) {
  for _ in 0..ticks { @tick(is_held) }
}

test "no water runs until the jury is down" {
  var sitting = Sitting(:figs)
  sitting.run(500, is_held: true)
  sitting.summon()
  sitting.run(120, is_held: true)
  expect sitting.phase == :pleading and sitting.hearing.water() == 1200
  sitting.summon()
  sitting.tick(true)
  expect sitting.hearing.water() == 1199
}

test "the verdict comes two seconds after the last drop is down" {
  var sitting = Sitting(:figs)
  sitting.summon()
  sitting.run(120 + 1200 + 54 + 119, is_held: true)
  expect sitting.phase == :count
  sitting.tick(false)
  expect sitting.phase == :verdict
}

test "the speechwriter wins, whatever the button does" {
  var sitting = Sitting(Trial.all[each(0..Trial.all.size)], speaker: :speechwriter)
  sitting.summon()
  sitting.run(120 * ticks_per_second, is_held: each(true, false))
  expect sitting.phase == :verdict and sitting.hearing.has_majority()
}
