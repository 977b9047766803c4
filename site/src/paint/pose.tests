import ../hearing { Hearing }
import ../jar { reach_of_drop }
import ../sitting { Phase }
import ../trials { Trial, all_trials }
import ./arc { point_on_arc }

test "a drop is caught just when it's drawn meeting an open cup" {
  var sitting = Sitting(all_trials[each(0..all_trials.size)])
  sitting.summon()
  while sitting.phase != :verdict {
    drop = sitting.hearing.fates.size
    sitting.tick(sitting.hearing.clock % 100 < 70)
    fate = sitting.hearing.fates.get(drop) else continue
    water = point_on_arc(reach_of_drop(drop), 54.0)
    for seat in 0..sitting.hearing.jury.size {
      pose = Pose(sitting, seat)
      (x, y) = (pose.feet.x + pose.cup.x, pose.feet.y + pose.cup.y)
      is_touching = water.x.is_near(x, 32.01) and water.y.is_near(y, 0.01)
      if fate == :cup(seat) { expect is_touching }
      if fate == :floor { expect not (is_touching and pose.is_cup_open) }
    }
  }
}

test "everyone is down when the speech begins, and back in their sign by the verdict" {
  var sitting = Sitting(Trial(1, :living))
  sitting.summon()
  for (phase, descent) in [(Phase.pleading, 1.0), (Phase.verdict, 0.0)] {
    while sitting.phase != phase { sitting.tick(true) }
    for seat in 0..9 { expect Pose(sitting, seat).descent == descent }
  }
}

test "a gold cup trembles just when a drop that's asked for now would find it lowered" {
  var sitting = Sitting(all_trials[each(0..all_trials.size)])
  sitting.summon()
  while sitting.phase != :pleading { sitting.tick(false) }

  // Every cup goes up and down in this time.
  for _ in 0..600 {
    sitting.tick(false)
    landing = landing_of_next_drop(sitting.hearing)
    for seat, shade in sitting.hearing.jury {
      pose = Pose(sitting, seat)
      expect (pose.cup_tilt != 0.0) == (pose.is_cup_open and not shade.is_cup_raised(landing))
    }
  }
}

test "from the summons to the verdict, a gold cup that it's too late to pour for is never still" {
  var sitting = Sitting(all_trials[each(0..all_trials.size)])
  flight = landing_of_next_drop(sitting.hearing)
  sitting.summon()
  while sitting.phase != :verdict {
    before = copy sitting
    sitting.tick(sitting.hearing.clock % 100 < 70)
    for seat, shade in sitting.hearing.jury {
      (was, now) = (Pose(before, seat), Pose(sitting, seat))
      is_too_late = not shade.is_cup_raised(before.hearing.clock + flight)
      if was.is_cup_open and now.is_cup_open and is_too_late { expect now.cup_tilt != was.cup_tilt }
    }
  }
}

fn landing_of_next_drop(take hearing: Hearing) -> Int {
  while hearing.fates.is_empty() { hearing.tick(true) }

  hearing.clock
}

test "a trembling cup rocks both ways, far enough to see, in each sixth of a second" {
  var sitting = Sitting(Trial(1, :figs)), tilts = List<F64>()
  sitting.summon()

  // The baker lowers his cup at 300.
  while sitting.hearing.clock < 299 {
    sitting.tick(false)
    if sitting.hearing.clock >= 250 { tilts.push(Pose(sitting, 0).cup_tilt) }
  }

  for sixth in tilts.chunks(10) {
    expect sixth.any(tilt => tilt > 0.08) and sixth.any(tilt => tilt < -0.08)
  }
}

test "the potter's cup, which he lowers at tick 40, trembles while the jury comes down" {
  var sitting = Sitting(Trial(1, :noses))
  sitting.summon()
  for _ in 0..100 { sitting.tick(false) }
  potter = Pose(sitting, 2)
  expect potter.descent == 1.0 and potter.is_cup_open and potter.cup_tilt != 0.0
}
