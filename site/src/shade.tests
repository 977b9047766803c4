fn walker(trade: Trade) -> Shade {
  Shade { trade, nearest: 300, farthest: 500, lap: 600, raised: 200, lowered: 100, head_start: 600 }
}

test "every gait goes the whole way out and back, and never jumps" {
  shade = walker(Trade.all[each(0..Trade.all.size)])
  places = List.filled_by(601, clock => shade.distance(clock))
  expect places[0] == 300 and places[600] == 300 and places.max() == 500
  for clock in 0..600 { expect (places[clock + 1] - places[clock]).abs() <= 4 }
}

test "a marcher keeps an even pace" {
  expect [75, 150, 300, 450].map(clock => walker(:weaver).distance(clock)) == [350, 400, 500, 400]
}

test "a head start moves the walk and the cup alike" {
  shade = Shade { ..walker(:weaver), head_start: 150 }
  expect [0, 150].map(clock => shade.distance(clock)) == [400, 500]
  expect [49, 50, 149, 150].map(clock => shade.is_cup_raised(clock)) == [true, false, false, true]
}

test "a cup catches out to its rim and no farther" {
  caught = [367, 368, 432, 433].map(spot => walker(:weaver).is_under(spot, 150))
  expect caught == [false, true, true, false]
}

test "a lowered cup catches nothing" {
  shade = walker(:weaver)
  caught = [199, 200, 299, 300].map(clock => shade.is_under(shade.distance(clock), clock))
  expect caught == [true, false, false, true]
}
