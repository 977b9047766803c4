import ../jar { reach_of_drop }
import ../sitting { Phase }
import ../trials { Trial }
import ./arc { point_on_arc }

test "a drop is caught just when it's drawn meeting an open cup" {
  var sitting = Sitting(Trial.all[each(0..Trial.all.size)])
  sitting.summon()
  while sitting.phase != :verdict {
    drop = sitting.hearing.fates.size
    sitting.tick(sitting.hearing.clock % 100 < 70)
    fate = sitting.hearing.fates.get(drop) else continue
    water = point_on_arc(reach_of_drop(drop), 54.0)
    for seat in 0..sitting.hearing.jury.size {
      pose = Pose(sitting, seat)
      (x, y) = (pose.feet.x + pose.cup.x, pose.feet.y + pose.cup.y)
      is_touching = water.x.is_near(x, 32.01) and water.y.is_near(y, 0.01)
      if fate == :cup(seat) { expect is_touching }
      if fate == :floor { expect not (is_touching and pose.is_cup_open) }
    }
  }
}

test "everyone is down when the speech begins, and back in their sign by the verdict" {
  var sitting = Sitting(:living)
  sitting.summon()
  for (phase, descent) in [(Phase.pleading, 1.0), (Phase.verdict, 0.0)] {
    while sitting.phase != phase { sitting.tick(true) }
    for seat in 0..9 { expect Pose(sitting, seat).descent == descent }
  }
}
