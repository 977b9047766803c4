import test_tabs { BrowserTab, TestColor, css, wait }
import ./last_chance { last_chance, next_to_be_lost }
import ./playing { call_jury, choose_trial, figures, open_court, reload_with, speak }
import ./trials { Trial }

with test_tabs

// In a test's window, the canvas is shown at the picture's own size.
fn color(tab: BrowserTab, x: Int, y: Int) -> TestColor {
  tab.color_at(css("canvas"), F64(x), F64(y))
}

fn is_wet(tab: BrowserTab, x: Int, y: Int) -> Bool {
  TestColor { r, g, b, .. } = color(tab, x, y)
  g > 125 and b > 140 and b > r + 15
}

fn is_gold(tab: BrowserTab, x: Int, y: Int) -> Bool {
  TestColor { r, g, b, .. } = color(tab, x, y)
  r > 150 and g > 120 and r > b + 80
}

test "the street has a blue night over a red pavement" {
  tab = open_court()
  (sky, pavement) = (color(tab, 300, 230), color(tab, 300, 580))
  expect sky.b > sky.r and pavement.r > pavement.b
}

test "the moon is full on night 1, wanes to a sliver by night 16, and then waxes" {
  set_time_limit(120s)
  tab = open_court()
  phases = [
    (1, "ooooo"), (5, "oooo."), (10, "oo..."), (16, "o...."), (17, "....o"), (25, "..ooo"),
    (30, ".oooo"),
  ]
  for (night, phase) in phases {
    if night > 1 { reload_with(tab, "\"figs {night}\":1") }
    wait(200ms)
    lit = [77, 90, 112, 124, 146].map(x => if color(tab, x, 236).r > 120 { "o" } else { "." })
    expect lit.join("") == phase
  }
}

test "half of the speech leaves half of the jar, and wets only the far half of the floor" {
  tab = open_court()
  call_jury(tab)
  expect is_wet(tab, 1165, 132) and not is_wet(tab, 160, 596)
  tab.key_down("space")
  wait(10s)
  expect is_wet(tab, 1000, 260)
  tab.key_up("space")
  wait(2s)
  expect not is_wet(tab, 1000, 260)

  // The water stood between 126 and 266.
  expect not is_wet(tab, 1165, 190) and is_wet(tab, 1165, 202)
  expect is_wet(tab, 160, 596) and not is_wet(tab, 800, 600)

  // The potter caught the drops that would have fallen here.
  expect not is_wet(tab, 284, 596) and is_wet(tab, 340, 596)

  // The cross that marks the aim is 466 from the spout.
  expect is_wet(tab, 544, 388)
}

test "each sign shows its juror's vote" {
  tab = open_court()
  call_jury(tab)
  speak(tab, 13s)
  wait(3s)
  expect figures(tab) == ["2", "3", "2", "7.0s"]

  // The potter's tag is gold, the weaver's is black, and under the smith's sign there's only sky.
  (potter, weaver, smith) = (color(tab, 326, 160), color(tab, 530, 160), color(tab, 734, 160))
  expect potter.r > 190 and potter.b < 90
  expect weaver.r < 50 and weaver.b < 50
  expect smith.r < 50 and smith.b > 50
}

test "a shade stands where the rules put it, with a gold cup that shows its water" {
  tab = open_court()
  call_jury(tab)
  tab.key_down("space")
  wait(7s)

  var hearing = Trial(1, :figs).open()
  for _ in 0..420 { hearing.tick(true) }
  potter = hearing.jury[1]
  expect potter.is_cup_raised(420) and hearing.cups[1] == 69

  x = 1010 - potter.distance(420)
  stem = color(tab, x, 388 + 25)
  expect is_wet(tab, x, 388 + 16) and stem.r > 190 and stem.b < 90
}

// The post is 7 wide. It goes from above the cups, in front of them, and down to its banner.
fn has_post(tab: BrowserTab, x: Int) -> Bool {
  [350, 403, 520].all(
    y => is_gold(tab, x, y) and not is_gold(tab, x - 5, y) and not is_gold(tab, x + 4, y)
  )
}

test "the gold post shows in front of a cup, and the page says what it means" {
  tab = open_court()
  choose_trial(tab, :stump)
  call_jury(tab)
  oarsman = Trial(1, :stump).jury()[0]
  var clock = 0
  while not [625, 665].all(spot => oarsman.is_under(spot, clock)) {
    clock += 6
    wait(100ms)
  }

  // The spout is at 1010.
  expect has_post(tab, 1010 - 645) and is_gold(tab, 1010 - 645 + 100, 611)
  expect tab.has_text(css(".caption"), "From the gold post on, its shade needs every drop.")
  expect not tab.is_visible(css(".banner"))
}

test "the gold post stands where the rules put it, until nobody is undecided" {
  set_time_limit(120s)
  tab = open_court()
  tab.set_frame_rate(4)
  call_jury(tab)
  var hearing = Trial(1, :figs).open(), places = List<Int>()
  while next_to_be_lost(hearing) is some(seat) {
    x = 1010 - last_chance(hearing, seat)
    if not places.has(x) { places.push(x) }
    expect places.filter(place => has_post(tab, place)) == [x]

    // The pause lets the water and the remarks clear.
    speak(tab, 2.5s)
    wait(4s)
    for tick in 0..390 { hearing.tick(tick < 150) }
  }

  expect places.size >= 5 and not places.any(x => has_post(tab, x))
}

test "the month's longest banner, on one of its farthest posts, stays inside the picture" {
  tab = open_court()
  reload_with(tab, `"moon 24":1`)
  choose_trial(tab, :moon)
  call_jury(tab)
  wait(200ms)
  expect has_post(tab, 1010 - 788) and not is_gold(tab, 3, 611) and is_gold(tab, 20, 611)
}

test "on an upright phone, the post's words can be read for as long as it stands" {
  set_time_limit(120s)
  tab = open_court()
  tab.set_frame_rate(4)
  tab.resize(320, 568)
  choose_trial(tab, :rooster)
  if each(true, false) {
    tab.click("Show me")
  } else {
    tab.click("Call the jury")
    tab.key_down("space")
  }

  wait(2.5s)
  var notices = List<Text>()
  while figures(tab)[2] != "0" {
    notice = tab.texts(css(".banner"))[0]
    if not notices.has(notice) { notices.push(notice) }

    // That's one line of ordinary text.
    banner = tab.bounding_box(css(".banner"))
    expect banner.x == 0.0 and banner.width == 320.0 and banner.height == 20.0
    expect not banner.overlaps(tab.bounding_box(css(".tally")))
    wait(1s)
  }

  trades = ["Fisher", "Barber", "Harper", "Baker", "Lampmaker"]
  expect notices == trades.map(trade => "{trade} needs every drop from here")
  expect not tab.is_visible(css(".banner"))
}

test "a lowered cup isn't gold" {
  tab = open_court()
  call_jury(tab)
  wait(8.5s)
  potter = Trial(1, :figs).jury()[1]
  expect not potter.is_cup_raised(510)

  // A lowered cup's rim is 12 nearer to its shade, and 96 above the floor. This is its lid.
  expect color(tab, 1010 - potter.distance(510) - 12, 500 - 6)
    == TestColor { r: 127, g: 134, b: 168, a: 255 }
}

test "a cup is drawn trembling before it's lowered" {
  tab = open_court()
  call_jury(tab)
  potter = Trial(1, :figs).jury()[1]

  // His cup is steady at tick 402, and at 420 its stem has swung out toward the jar.
  wait(6.7s)
  expect not is_gold(tab, 1010 - potter.distance(402) + 4, 388 + 27)
  wait(300ms)
  expect is_gold(tab, 1010 - potter.distance(420) + 4, 388 + 27)
}
