import ./hearing { statue, thirsty_three }

// Whose the post is, and where it stands.
fn post(hearing: Hearing) -> (Int, Int)? {
  next_to_be_lost(hearing).map(seat => (seat, last_chance(hearing, seat)))
}

// Pours a drop at a time, each when this shade's cup will be under it.
fn fill(edit hearing: Hearing, seat: Int, drops: Int) {
  while hearing.cups[seat] < drops {
    while not hearing.jury[seat].is_under(reach(hearing.water()), hearing.clock + 55) {
      hearing.tick(false)
    }

    for age in 0..55 { hearing.tick(age == 0) }
  }
}

test "the post moves toward the jar as its shade's cup fills" {
  var hearing = Hearing(thirsty_three, 210)
  for (drops, spot) in [(0, 645), (100, 570), (209, 488)] {
    fill(edit hearing, 0, drops)
    expect post(hearing) == some((0, spot))
  }

  // The smith can't afford to miss the 722nd drop.
  fill(edit hearing, 0, 210)
  expect post(hearing) == some((1, 375))
}

test "a nearer shade takes the post once it has fewer drops to spare, and not in a tie" {
  // They can spare 25 and 29. The second's cup is never raised.
  (far, near) = (statue(900), statue(897, raised: 1))
  (jury, far_seat) = each(([far, near], 0), ([near, far], 1))
  var hearing = Hearing(jury, 40)
  fill(edit hearing, far_seat, 4)
  expect hearing.spare(0) == 25 and hearing.spare(1) == 25
  expect post(hearing) == some((far_seat, 894))
  fill(edit hearing, far_seat, 5)
  expect post(hearing) == some((1 - far_seat, 894))
  fill(edit hearing, far_seat, 40)
  expect post(hearing) is none
}
