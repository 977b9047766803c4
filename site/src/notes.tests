test "the summons, each vote and the verdict are played once, and then there's silence" {
  var sitting = Sitting(:figs), plucks = 0
  sitting.summon()
  for _ in 0..2000 {
    sitting.tick(true)
    plucks += notes_for(sitting).count(note => note.voice == :lyre)
  }

  // Two jurors are won, three are passed over, and the verdict is guilty.
  expect plucks == 5 + 2 * 4 + 3 * 2 + 4
  expect notes_for(sitting).is_empty()
}
