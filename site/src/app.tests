import test_tabs { css }
import ./playing { call_jury, open_court }

with test_tabs

test "the picture and the button fit on the screen together" {
  (width, height) = each((390, 780), (844, 390), (820, 1180), (1366, 650))
  tab = open_court()
  tab.resize(width, height)
  expect not tab.overflows_horizontally(css("html"))
  call_jury(tab)
  for target in [css("canvas"), css("#button")] {
    box = tab.bounding_box(target)
    expect box.y >= 0.0 and box.y + box.height <= F64(height)
  }
}

test "on an upright phone with its browser's bars, the button shows under the charge" {
  tab = open_court()
  tab.resize(390, 664)
  button = tab.bounding_box(css("#button"))
  expect button.y + button.height <= 664.0
}

test "on a small phone that's on its side, the instructions aren't cut off" {
  tab = open_court()
  tab.resize(667, 375)
  call_jury(tab)
  expect not tab.bounding_box(css(".caption")).overlaps(tab.bounding_box(css("canvas")))
}

test "no jumble of presses breaks the page" {
  set_time_limit(120s)
  tab = open_court()
  tab.set_frame_rate(2)
  tab.run_random_steps(40)
}
