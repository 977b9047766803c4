import ./trials { Trial }

expect spread("I am sorry").map(word => word.drop) == [0, 240, 600]

test "a speech begins with the first drop, and ends in the last half second" {
  words = speeches[each(0..speeches.size)]
  expect words[0].drop == 0 and 1170 <= words[words.size - 1].drop < 1200
  for i in 1..words.size { expect words[i - 1].drop < words[i].drop }
}

test "nothing is said until water leaves the jar" {
  var hearing = Trial(1, :figs).open()
  hearing.tick(false)
  expect spoken(:figs, hearing).is_empty()
  hearing.tick(true)
  expect spoken(:figs, hearing) == [Word { drop: 0, text: "Shades" }]
}
