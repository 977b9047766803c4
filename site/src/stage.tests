import test_tabs { BrowserTab, TestColor, css, wait }
import ./playing { call_jury, figures, open_court }
import ./trials { Trial }

with test_tabs

// In a test's window, the canvas is shown at the picture's own size.
fn color(tab: BrowserTab, x: Int, y: Int) -> TestColor {
  tab.color_at(css("canvas"), F64(x), F64(y))
}

fn is_wet(tab: BrowserTab, x: Int, y: Int) -> Bool {
  TestColor { r, g, b, .. } = color(tab, x, y)
  g > 125 and b > 140 and b > r + 15
}

test "the street has a blue night over a red pavement" {
  tab = open_court()
  (sky, pavement) = (color(tab, 300, 230), color(tab, 300, 580))
  expect sky.b > sky.r and pavement.r > pavement.b
}

test "half of the speech leaves half of the jar, and wets only the far half of the floor" {
  tab = open_court()
  call_jury(tab)
  expect is_wet(tab, 1165, 132) and not is_wet(tab, 40, 596)
  tab.key_down("space")
  wait(10s)
  expect is_wet(tab, 1000, 260)
  tab.key_up("space")
  wait(2s)
  expect not is_wet(tab, 1000, 260)

  // The water stood between 126 and 266.
  expect not is_wet(tab, 1165, 190) and is_wet(tab, 1165, 202)
  expect is_wet(tab, 40, 596) and not is_wet(tab, 800, 600)

  // The cross that marks the aim is 466 from the spout.
  expect is_wet(tab, 544, 388)
}

test "each sign shows its juror's vote" {
  tab = open_court()
  call_jury(tab)
  tab.key_down("space")
  wait(8s)
  tab.key_up("space")
  wait(3s)
  expect figures(tab) == ["1", "3", "3", "12.0s"]

  // The baker's tag is black, the potter's is gold, and under the weaver's sign there's only sky.
  (baker, potter, weaver) = (color(tab, 122, 160), color(tab, 326, 160), color(tab, 530, 160))
  expect baker.r < 50 and baker.b < 50
  expect potter.r > 190 and potter.b < 90
  expect weaver.r < 50 and weaver.b > 50
}

test "a shade stands where the rules put it, with a gold cup that shows its water" {
  tab = open_court()
  call_jury(tab)
  tab.key_down("space")
  wait(6s)

  var hearing = Trial.figs.open()
  for _ in 0..360 { hearing.tick(true) }
  potter = hearing.jury[1]
  expect potter.is_cup_raised(360) and hearing.cups[1] == 61

  x = 1010 - potter.distance(360)
  stem = color(tab, x, 388 + 25)
  expect is_wet(tab, x, 388 + 16) and stem.r > 190 and stem.b < 90
}
