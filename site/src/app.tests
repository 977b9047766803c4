// The page as a whole: how it fits each window, and that nothing breaks it.
import test_tabs { BoundingBox, BrowserTab, css, role, wait }
import ./playing { call_jury, open_court, reload_with }

with test_tabs

test "on the smallest upright phone, the charge's cupful shows above the button" {
  tab = open_court()
  tab.resize(320, 568)
  cupful = tab.bounding_box(css(".terms span", text: "A cupful is 80 drops"))
  expect cupful.y + cupful.height <= tab.bounding_box(css("#button")).y
}

test "in any window the title can be read or isn't drawn, and it's drawn where there's room" {
  set_time_limit(240s)
  tab = open_court()
  var smudged = List<(Int, Int)>()
  for width in 120..=1280 by 20 {
    for height in [320, 360, 609, 900] {
      tab.resize(width, height)
      if is_title_a_smudge(tab) { smudged.push((width, height)) }
      if 320 <= width <= 560 or width >= 840 { expect tab.is_visible(css("h1 svg")) }
      expect tab.count(role(:heading, "Water for the Jury")) == 1
    }
  }

  expect smudged == []
}

// At 150 pixels wide, its letters are 10 tall.
fn is_title_a_smudge(tab: BrowserTab) -> Bool {
  title = css("h1 svg")
  tab.is_visible(title) and tab.bounding_box(title).width < 150.0
}

test "the night's number and the rest of the docket show in any window, clear of the picture" {
  set_time_limit(120s)
  tab = open_court()
  reload_with(tab, `"figs 28":1`)
  expect tab.is_visible("Night 28") and misfits(tab, parts: "canvas, .docket button") == []
}

// These are the sizes of phones and laptops, and those on each side of the style sheet's breaks.
const widths = [320, 390, 568, 667, 768, 769, 896, 897, 992, 993, 1280]
const heights = [320, 375, 568, 608, 609, 664, 900, 1180]
const pairs = widths.flat_map(width => heights.map(height => (width, height)))
const other_devices: List<(Int, Int)> = [(390, 780), (844, 390), (820, 1180), (1366, 650)]
const windows = pairs.filter(((width, height)) => max(width, height) >= 568) + other_devices

expect windows.size == 88

test "at every point of a trial, all that's needed to play shows in any window" {
  set_time_limit(240s)
  tab = open_court()
  tab.set_frame_rate(4)
  expect misfits(tab) == []
  call_jury(tab)
  expect misfits(tab) == []

  tab.key_down("space")
  for (time, sign) in [(15s, "Shades of Athens"), (9s, "Guilty")] {
    wait(time)
    expect tab.has_text(css("main"), sign) and misfits(tab) == []
  }

  tab.click("Show me")
  expect misfits(tab) == []
}

// The caption isn't needed while a board is up, and may be scrolled away under it.
const needed_to_play = "canvas, #button, main:not(:has(.board)) .caption"

// The windows in which any of these parts is cut off or covered, or the page is too wide.
pub fn misfits(tab: BrowserTab, parts: Str = needed_to_play) -> List<(Int, Int)> {
  windows.filter(((width, height)) => {
    tab.resize(width, height)
    boxes = tab.bounding_boxes(css(parts))
    not fit(boxes, F64(width), F64(height)) or tab.overflows_horizontally(css("html"))
  })
}

fn fit(boxes: [BoundingBox], width: F64, height: F64) -> Bool {
  boxes.all(box => {
    is_inside = 0.0 <= box.x <= width - box.width and 0.0 <= box.y <= height - box.height
    is_inside and boxes.count(other => other.overlaps(box)) == 1
  })
}

test "no jumble of presses breaks the page" {
  set_time_limit(120s)
  tab = open_court()
  tab.set_frame_rate(2)
  tab.run_random_steps(40)
}
