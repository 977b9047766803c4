// The second half of a double press does nothing, at a new charge or at the calendar.
import random
import test_tabs { BrowserTab, css, role, wait }
import ./hands { Hand, Spot, middle }
import ./playing {
  begin_speech, call_jury, choose_trial, is_pressed, open_calendar, open_court, open_touch_screen,
  outlast_double_press, scene, speak, whereabouts, win,
}
import ./trials { Trial }

with test_tabs

// A new board can move the button, so the second half of a double press may land on the picture.
type WayOn = red_button(Hand) | picture(Hand) | space | enter | double_click

fn WayOn.go(self, tab: BrowserTab) {
  match self {
    :red_button(hand) => hand.click(tab, css("#button"))
    :picture(hand) => hand.click(tab, css("canvas"))
    :space => tab.press("space")
    :enter => tab.press("enter")
    :double_click => tab.double_click(css("#button"))
  }
}

const single_presses: List<WayOn> = [
  :red_button(:mouse), :red_button(:finger), :space, :enter, :picture(:mouse), :picture(:finger),
]

test "no press takes a charge down until three quarters of a second after it's put up" {
  set_time_limit(300s)
  (trial, first, last, charge) = each(
    (Trial(1, :living), WayOn.red_button(:mouse), WayOn.red_button(:mouse), "The Sacred Figs"),
    (Trial(1, :figs), WayOn.red_button(:finger), WayOn.red_button(:finger), "The Plucked Man"),
    (Trial(1, :stump), WayOn.space, WayOn.space, "The Stone Noses"),
    (Trial(1, :figs), WayOn.double_click, WayOn.red_button(:mouse), "The Plucked Man"),
    (Trial(1, :figs), WayOn.double_click, WayOn.picture(:mouse), "The Plucked Man"),
  )
  tab = open_court()
  choose_trial(tab, trial.charge)
  win(tab, trial)
  first.go(tab)
  tab.right_click(css("canvas"))

  // These add up to 740 ms.
  for gap in [0ms, 100ms, 150ms, 250ms, 240ms] {
    wait(gap)
    for second in single_presses {
      second.go(tab)
      expect tab.texts(css("h2, #button")) == [charge, "Call the jury"]
    }
  }

  // Those presses didn't make the wait any longer.
  wait(10ms)
  last.go(tab)
  expect tab.texts(css("h2, #button")) == ["Hold to speak"]
}

test "at a charge, Space chooses the night again, and the next Space has to wait" {
  tab = open_court()
  tab.resize(1280, 720)
  choose_trial(tab, :noses)
  expect tab.texts(css(".board > p"))[0] == "Trial IV · Athens, after dark"
  expect tab.texts(css(".caption")) == ["Press Space, or the red button."]
  open_calendar(tab)
  for _ in 0..2 {
    tab.press("space")
    expect scene(tab) == "Night 1, I, The Sacred Figs, 20.0s, Call the jury"
    wait(500ms)
  }

  tab.press("space")
  expect scene(tab) == "Night 1, I, 20.0s, Hold to speak"
}

// Presses a control once the last press is well over, and returns where that was.
fn Hand.press_later(self, tab: BrowserTab, selector: Str) -> Spot {
  outlast_double_press()
  spot = middle(tab, selector)
  @press(tab, spot)
  spot
}

test "Start over and Show me work at once on a night that has just been chosen" {
  (control, button) = each(("Start over", "Hold to speak"), ("Show me", "Plead it yourself"))
  tab = open_touch_screen(375, 553)
  _ = Hand.finger.press_later(tab, ".tonight")
  _ = Hand.finger.press_later(tab, "#night-23")
  tab.tap(control)
  expect scene(tab) == "Night 23, I, 20.0s, {button}"
}

test "the second half of a double click does nothing to whatever the calendar covers or uncovers" {
  set_time_limit(120s)
  (width, height) = each((320, 568), (568, 320))
  tab = open_court()
  tab.resize(width, height)
  for night in [2, 3, 4, 5, 8, 13, 28, 30] {
    outlast_double_press()
    before = whereabouts(tab)
    tab.double_click(css(".tonight"))
    expect tab.is_visible(role(:dialog)) and whereabouts(tab) == before
    tab.double_click(css("#night-{night}"))
    expect whereabouts(tab) == "Night {night}, I" and tab.is_visible("Mute")
    expect tab.texts(css("h2, #button")) == ["The Sacred Figs", "Call the jury"]
  }
}

test "on a small phone, a second tap on Close does nothing, unless it's late or elsewhere" {
  set_time_limit(120s)
  (gap, is_on_button, outcome) = each(
    (600ms, false, "Night 1, I, 18.0s, Hold to speak"),
    (1s, false, "Night 1, VII, Being Alive, 20.0s, Call the jury"),
    (300ms, true, "Night 1, I, 17.8s, Hold to speak"),
  )
  tab = open_touch_screen(375, 553)
  begin_speech(tab)
  _ = Hand.finger.press_later(tab, ".tonight")
  close = Hand.finger.press_later(tab, ".close")
  wait(gap)
  Hand.finger.press(tab, if is_on_button { middle(tab, "#button") } else { close }, time: 200ms)
  expect scene(tab) == outcome
}

// Anywhere else, the focus would give the next Space to some other control.
const focus_at_rest = "main:focus, .night[aria-current=true]:focus"

fn Hand.press_in_vain(self, tab: BrowserTab, spot: Spot, gap: Duration, time: Duration) {
  before = scene(tab)
  wait(gap)
  @press(tab, spot, time: time)
  expect scene(tab) == before and tab.count(css(focus_at_rest)) == 1
}

test "double presses on the night's number and on Close leave a charge or a speech as it was" {
  set_time_limit(240s)
  (width, height, hand, gap, time) = each(
    (1280, 720, Hand.mouse, 100ms, 100ms),
    (1280, 720, Hand.mouse, 100ms, 2s),
    (390, 664, Hand.finger, 600ms, 0ms),
  )
  tab = if hand == :finger { open_touch_screen(width, height) } else { open_court() }
  tab.resize(width, height)
  for is_pleading in [false, true] {
    if is_pleading { begin_speech(tab) }
    before = scene(tab)
    for (control, after) in [(".tonight", "{before}, Thirty Nights"), (".close", before)] {
      hand.press_in_vain(tab, hand.press_later(tab, control), gap, time)
      expect scene(tab) == after
    }

    outlast_double_press()
  }

  expect scene(tab) == "Night 1, I, 18.0s, Hold to speak"
}

test "a slow double tap on a night leaves its first charge up" {
  set_time_limit(120s)
  (width, height) = each((375, 553), (320, 568))
  tab = open_touch_screen(width, height)
  for night in 2..=4 {
    _ = Hand.finger.press_later(tab, ".tonight")
    Hand.finger.press_in_vain(tab, Hand.finger.press_later(tab, "#night-{night}"), 600ms, 0ms)
    expect scene(tab) == "Night {night}, I, The Sacred Figs, 20.0s, Call the jury"
  }
}

fn away_from(spot: Spot, pixels: F64, angle: F64) -> Spot {
  (spot.0 + pixels * angle.cos(), spot.1 + pixels * angle.sin())
}

test "whatever press opens or closes the calendar, a second one soon and near does nothing" {
  set_time_limit(300s)
  (width, height) = each((320, 568), (568, 320), (1280, 720))
  tab = open_touch_screen(width, height)
  var chance = random.new(width)
  for round in 0..8 {
    hand = Hand.all[round % 2]
    if chance.below(2) == 0 { tab.press_in("Start over", "enter") }
    way_out = [".close", ".night[aria-current=true]", "#night-{2 + chance.below(29)}"][round % 3]
    for control in [".tonight", way_out] {
      first = hand.press_later(tab, control)
      (x, y) = away_from(first, 39.0 * chance.float(), 6.3 * chance.float())
      second = (x.clamp(1.0, F64(width - 1)), y.clamp(1.0, F64(height - 1)))
      hand.press_in_vain(tab, second, 1ms * (500 + chance.below(250)), 200ms * chance.below(7))
    }
  }
}

// In this window the picture is behind the calendar, and shows on each side of it.
test "the picture speaks again just 40 pixels from the press that closed the calendar, or 0.75s on" {
  set_time_limit(240s)
  hand = each(Hand.all)
  tab = open_touch_screen(1280, 720)
  call_jury(tab)
  outside = (150.0, 300.0)
  for (gap, right, down, speaks) in [
    (0ms, 0.0, 0.0, false),
    (740ms, -40.0, 0.0, false),
    (740ms, 28.0, 28.0, false),
    (750ms, 0.0, 0.0, true),
    (0ms, 0.0, 41.0, true),
    (600ms, -29.0, -29.0, true),
  ] {
    _ = hand.press_later(tab, ".tonight")
    hand.press(tab, outside)
    wait(gap)
    hand.go_down(tab, (outside.0 + right, outside.1 + down))
    expect is_pressed(tab) == speaks
    hand.let_go(tab)
  }
}

test "each press that opens or closes the calendar has its own wait, which nothing lengthens" {
  set_time_limit(120s)
  tab = open_touch_screen(1280, 720)
  number = Hand.mouse.press_later(tab, ".tonight")
  wait(300ms)
  Hand.finger.press(tab, middle(tab, ".close"))
  for (gap, is_open) in [(400ms, false), (100ms, true)] {
    wait(gap)
    Hand.mouse.press(tab, number)
    expect tab.count(css("dialog")) == if is_open { 1 } else { 0 }
  }
}

test "a key neither starts the wait nor has to keep it" {
  set_time_limit(120s)
  tab = open_touch_screen(1280, 720)
  call_jury(tab)
  _ = Hand.mouse.press_later(tab, ".tonight")
  _ = Hand.mouse.press_later(tab, ".close")
  speak(tab, 1s)
  expect scene(tab) == "Night 1, I, 19.0s, Hold to speak"

  // This click on the calendar's heading isn't what closes it.
  for key in ["escape", "enter"] {
    tab.press_in("Night 1", "enter")
    heading = Hand.mouse.press_later(tab, ".calendar h2")
    tab.press_in("Close", key)
    Hand.mouse.go_down(tab, heading)
    expect is_pressed(tab)
    Hand.mouse.let_go(tab)
  }
}
