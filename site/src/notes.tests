import ./trials { Trial }

test "the summons, each vote and the verdict are played once, and then there's silence" {
  var sitting = Sitting(Trial(1, :figs)), plucks = 0
  sitting.summon()
  for _ in 0..2000 {
    sitting.tick(true)
    plucks += notes_for(sitting).count(note => note.voice == :lyre)
  }

  // Two jurors are won, three are passed over, and the verdict is guilty.
  expect plucks == 5 + 2 * 4 + 3 * 2 + 4
  expect notes_for(sitting).is_empty()
}

test "a tune rises for a vote or an acquittal, and falls for a lost juror or a guilty verdict" {
  // Each begins with the summons, which falls.
  expect tunes_in(Sitting(Trial(1, :figs))) == "down up up down down down down"
  expect tunes_in(Sitting(Trial(1, :figs), speaker: :speechwriter)) == "down up up up up up up"
}

// Which way each tune goes, when the button is held throughout.
fn tunes_in(take sitting: Sitting) -> Text {
  var ways = List<Text>()
  sitting.summon()
  for _ in 0..5000 {
    sitting.tick(true)
    plucks = notes_for(sitting).filter(note => note.voice == :lyre)
    (some(first), some(last)) = (plucks.first(), plucks.last()) else continue
    ways.push(if first.pitch < last.pitch { "up" } else { "down" })
  }

  ways.join(" ")
}
