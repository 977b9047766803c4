import test_tabs { BrowserTab, TestColor, css, role, wait }
import ./hands { Hand, spot_in }
import ./playing {
  begin_speech, call_jury, choose_night, choose_trial, figures, open_calendar, open_court,
  outlast_double_press, reload_with, scene, water, whereabouts,
}

with test_tabs

test "a night with all 43 votes has a star" {
  tab = open_court()
  reload_with(tab, `"figs":5,"rooster":5,"stump":3,"noses":7,"snoring":7,"moon":7,"living":9`)
  open_calendar(tab)
  expect tab.texts(css(".night.unanimous > *")) == ["1", "7 won", "43 of 43"]
}

test "a night can be chosen from the keyboard, and then the space bar calls the jury" {
  key = each("space", "enter")
  tab = open_court()
  tab.press_in("Night 1", key)
  for step in ["tab", "right", "left", "left", "left", "left"] { tab.press(step) }
  tab.press(key)
  expect whereabouts(tab) == "Night 29, I" and tab.is_visible("Call the jury")
  outlast_double_press()
  tab.press("space")
  expect tab.is_visible("Hold to speak") and not tab.is_visible(role(:dialog))
}

test "End and Home go to the last night and the first, and Right goes round" {
  tab = open_court()
  open_calendar(tab)
  for key in ["end", "enter"] { tab.press(key) }
  expect scene(tab) == "Night 30, I, The Sacred Figs, 20.0s, Call the jury"
  outlast_double_press()
  open_calendar(tab)
  for (key, night) in [("right", 1), ("right", 2), ("right", 3), ("home", 1)] {
    tab.press(key)
    expect tab.is_focused(css("#night-{night}"))
  }
}

test "every night can be seen and tapped, on a small phone either way up" {
  set_time_limit(120s)
  tab = open_court()
  for i, (width, height) in [
    (320, 568), (568, 320), (390, 664), (844, 390), (768, 1024), (1280, 608),
  ] {
    tab.resize(width, height)
    tab.tap(css(".tonight"))
    outlast_double_press()
    boxes = tab.bounding_boxes(css(".calendar button"))
    expect boxes.size == 31 and not tab.overflows_horizontally(css(".calendar"))
    for box in boxes {
      expect 0.0 <= box.x <= F64(width) - box.width and 0.0 <= box.y <= F64(height) - box.height
      expect min(box.width, box.height) >= 36.0 and boxes.count(other => other.overlaps(box)) == 1
    }

    tab.tap(css("#night-{30 - i}"))
    expect whereabouts(tab) == "Night {30 - i}, I" and tab.is_visible("A cupful is 90 drops")
  }
}

type WayBack = escape | close | outside | space | enter | click_night | tap_night

fn WayBack.go(self, tab: BrowserTab) {
  match self {
    :escape | :space | :enter => tab.press(@name)
    :close => tab.click("Close")
    :outside => Hand.mouse.press(tab, spot_in(tab, "dialog", -100.0, 200.0))
    :click_night => tab.click(css(".night[aria-current=true]"))
    :tap_night => tab.tap(css(".night[aria-current=true]"))
  }
}

// These cross the jar, the stream and the cups.
fn glimpse(tab: BrowserTab) -> List<TestColor> {
  spots = List.filled_by(20, i => (100 + 45 * i, 398)) + [(1000, 260), (1165, 160)]
  spots.map(((x, y)) => tab.color_at(css("canvas"), F64(x), F64(y)))
}

test "the calendar stops a speech where it is, and closing it carries on with the button let go" {
  set_time_limit(120s)
  (key, way_back) = each(("space", WayBack.close), ("enter", WayBack.escape))
  tab = open_court()
  choose_trial(tab, :stump)
  call_jury(tab)
  tab.key_down(key)

  // The last drops of the oarsman's cupful are in the air.
  wait(4.0s)
  picture = glimpse(tab)
  open_calendar(tab)
  tab.key_repeat(key)
  wait(10s)
  tab.key_up(key)
  expect tab.is_visible(role(:dialog))
  way_back.go(tab)
  expect figures(tab) == ["0", "2", "3", "16.0s"] and glimpse(tab) == picture

  wait(2s)
  expect figures(tab) == ["1", "2", "2", "16.0s"] and glimpse(tab) != picture
  tab.key_down(key)
  wait(1s)
  expect water(tab) == "15.0s"
}

test "a key that's held right through the calendar speaks no more until it's pressed again" {
  tab = open_court()
  call_jury(tab)
  tab.key_down("space")
  wait(1s)
  open_calendar(tab)
  tab.click("Close")
  tab.key_repeat("space")
  wait(1s)
  expect water(tab) == "19.0s"
}

test "a key or a click that closes the calendar doesn't call the jury" {
  tab = open_court()
  open_calendar(tab)
  tab.press_in("Close", each("space", "enter"))
  outlast_double_press()
  open_calendar(tab)
  Hand.mouse.press(tab, spot_in(tab, "dialog", -100.0, 20.0))
  expect tab.texts(css("h2, #button")) == ["The Sacred Figs", "Call the jury"]
}

test "choosing the night that I'm in only closes the calendar, and another night is put up" {
  set_time_limit(120s)
  way_back = each(WayBack.space, WayBack.enter, WayBack.click_night)
  tab = open_court()
  begin_speech(tab)
  picture = glimpse(tab)
  open_calendar(tab)
  way_back.go(tab)
  expect tab.texts(css("h2, .water, #button")) == ["18.0s", "Hold to speak"]
  expect glimpse(tab) == picture

  wait(1s)
  expect water(tab) == "18.0s"
  tab.key_down("space")
  wait(1s)
  expect water(tab) == "17.0s"

  choose_night(tab, 2)
  expect whereabouts(tab) == "Night 2, I" and tab.is_visible("Call the jury")
}

test "Lysias waits for the calendar, and only at his verdict does choosing his night put up a charge" {
  set_time_limit(120s)
  (stay, way_back) = each((10s, WayBack.close), (0s, WayBack.space))
  tab = open_court()
  tab.set_frame_rate(4)
  tab.click("Show me")
  wait(4s)
  before = figures(tab)
  open_calendar(tab)
  wait(stay)
  way_back.go(tab)
  expect figures(tab) == before and tab.has_text(css(".caption"), "You can take the cord")
  wait(40s)
  expect tab.is_visible("5 for Lysias, 0 against")

  choose_night(tab, 1)
  expect tab.texts(css("h2, #button")) == ["The Sacred Figs", "Call the jury"]
}

// A summons and a count last two seconds, so there's a visit in each.
test "from the summons to the verdict, a visit to the calendar changes nothing, whoever pleads" {
  set_time_limit(300s)
  (turn, start, is_cord_taken) =
    each((3, "Call the jury", false), (4, "Show me", false), (5, "Show me", true))
  tab = open_court()
  tab.set_frame_rate(4)
  reload_with(tab, `"figs 12":1`)
  choose_trial(tab, :rooster)
  tab.click(start)
  if is_cord_taken {
    wait(4s)
    tab.press("space")
  }

  var visits = 0
  while not tab.is_visible(css(".board")) {
    before = tab.screen()
    open_calendar(tab)
    outlast_double_press()
    WayBack.all[(turn + visits) % WayBack.all.size].go(tab)
    expect tab.screen() == before
    visits += 1

    is_speaking = tab.is_visible("Hold to speak")
    if is_speaking { tab.key_down("space") }
    wait(2s)
    if is_speaking { tab.key_up("space") }
  }

  expect visits > WayBack.all.size and whereabouts(tab) == "Night 12, II"
}
