import ../jar { jarful, reach }

test "every drop is drawn from the spout, through where the rules put it, to the visible floor" {
  for water in 1..=jarful {
    expect point_on_arc(reach(water), 0.0) == Point(1010.0, 262.0)
    at_cups = point_on_arc(reach(water), 54.0)
    expect at_cups.x.is_near(F64(1010 - reach(water)), 0.001) and at_cups.y.is_near(388.0, 0.001)
    end = point_on_floor(reach(water))
    expect end.y.is_near(596.0, 0.001) and 20.0 < end.x < 1010.0
  }
}
