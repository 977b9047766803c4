import test_tabs { BrowserTab, TestColor, css, wait }
import ./playing { call_jury, figures, open_court }
import ./trials { Trial }

with test_tabs

// In a test's window, the canvas is shown at the picture's own size.
fn color(tab: BrowserTab, x: Int, y: Int) -> TestColor {
  tab.color_at(css("canvas"), F64(x), F64(y))
}

fn is_wet(tab: BrowserTab, x: Int, y: Int) -> Bool {
  TestColor { r, g, b, .. } = color(tab, x, y)
  g > 125 and b > 140 and b > r + 15
}

fn is_gold(tab: BrowserTab, x: Int, y: Int) -> Bool {
  TestColor { r, g, b, .. } = color(tab, x, y)
  r > 150 and g > 120 and r > b + 80
}

test "the street has a blue night over a red pavement" {
  tab = open_court()
  (sky, pavement) = (color(tab, 300, 230), color(tab, 300, 580))
  expect sky.b > sky.r and pavement.r > pavement.b
}

test "half of the speech leaves half of the jar, and wets only the far half of the floor" {
  tab = open_court()
  call_jury(tab)
  expect is_wet(tab, 1165, 132) and not is_wet(tab, 40, 596)
  tab.key_down("space")
  wait(10s)
  expect is_wet(tab, 1000, 260)
  tab.key_up("space")
  wait(2s)
  expect not is_wet(tab, 1000, 260)

  // The water stood between 126 and 266.
  expect not is_wet(tab, 1165, 190) and is_wet(tab, 1165, 202)
  expect is_wet(tab, 40, 596) and not is_wet(tab, 800, 600)

  // The potter caught the drops that would have fallen here.
  expect not is_wet(tab, 263, 596) and is_wet(tab, 340, 596)

  // The cross that marks the aim is 466 from the spout.
  expect is_wet(tab, 544, 388)
}

test "each sign shows its juror's vote" {
  tab = open_court()
  call_jury(tab)
  tab.key_down("space")
  wait(8s)
  tab.key_up("space")
  wait(3s)
  expect figures(tab) == ["1", "3", "3", "12.0s"]

  // The baker's tag is black, the potter's is gold, and under the weaver's sign there's only sky.
  (baker, potter, weaver) = (color(tab, 122, 160), color(tab, 326, 160), color(tab, 530, 160))
  expect baker.r < 50 and baker.b < 50
  expect potter.r > 190 and potter.b < 90
  expect weaver.r < 50 and weaver.b > 50
}

test "a shade stands where the rules put it, with a gold cup that shows its water" {
  tab = open_court()
  call_jury(tab)
  tab.key_down("space")
  wait(6s)

  var hearing = Trial.figs.open()
  for _ in 0..360 { hearing.tick(true) }
  potter = hearing.jury[1]
  expect potter.is_cup_raised(360) and hearing.cups[1] == 61

  x = 1010 - potter.distance(360)
  stem = color(tab, x, 388 + 25)
  expect is_wet(tab, x, 388 + 16) and stem.r > 190 and stem.b < 90
}

// The post is 3 wide and 18 tall, which tells it from a cup and from the dots along the beat.
fn has_post(tab: BrowserTab, x: Int) -> Bool {
  [381, 394].all(
    y => is_gold(tab, x, y) and not is_gold(tab, x - 4, y) and not is_gold(tab, x + 4, y)
  )
}

test "the gold post stands where the farthest shade who's left would be passed over" {
  set_time_limit(120s)
  tab = open_court()
  call_jury(tab)

  // The spout is at 1010, and the near rims come to 688, 508, 328 and 148 from it. The cobbler's
  // comes nearer than the last drop, which flies 16.
  posts = [322, 502, 682, 862, 994]
  expect posts.filter(x => has_post(tab, x)) == [322]
  tab.key_down("space")

  // These are moments when no cup is in front of it.
  for (time, post) in [(6.1s, 502), (2.9s, 682), (3s, 862), (7s, 994)] {
    wait(time)
    expect posts.filter(x => has_post(tab, x)) == [post]
  }

  wait(2.5s)
  expect not posts.any(x => has_post(tab, x))
}

test "a lowered cup isn't gold" {
  tab = open_court()
  call_jury(tab)
  wait(1.5s)
  potter = Trial.figs.jury()[1]
  expect not potter.is_cup_raised(90)

  // A lowered cup's rim is 12 nearer to its shade, and 96 above the floor. This is its lid.
  expect color(tab, 1010 - potter.distance(90) - 12, 500 - 6)
    == TestColor { r: 127, g: 134, b: 168, a: 255 }
}

test "a cup is drawn trembling before it's lowered" {
  tab = open_court()
  call_jury(tab)
  baker = Trial.figs.jury()[0]

  // His cup is steady at tick 204, and at 222 its stem has swung out toward the jar.
  wait(3.4s)
  expect not is_gold(tab, 1010 - baker.distance(204) + 4, 388 + 27)
  wait(300ms)
  expect is_gold(tab, 1010 - baker.distance(222) + 4, 388 + 27)
}
