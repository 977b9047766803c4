// Presses that are aimed at a spot in the window, whatever comes to be there.
import random
import test_tabs { BrowserTab, css, wait }
import ./hands { Hand, Spot, middle }
import ./playing {
  begin_speech, call_jury, choose_trial, is_pressed, open_court, open_touch_screen,
  outlast_double_press, speak, trial_button, whereabouts, win,
}
import ./trials { Trial }

with test_tabs

// All that a press could change: the trial, the boards, the water, the button and the sound.
fn scene(tab: BrowserTab) -> Text {
  sound = if tab.count(css("[aria-label=Mute]")) == 1 { "" } else { ", muted" }
  "{whereabouts(tab)}, {tab.texts(css("h2, .water, #button")).join(", ")}{sound}"
}

// This waits for the page to come to rest.
fn scroll_down(tab: BrowserTab, pixels: F64) {
  tab.scroll_by(css("canvas"), 0.0, pixels)
  wait(1s)
}

test "on a scrolled phone, a tap on the picture calls the jury and does nothing else" {
  set_time_limit(120s)
  tab = open_touch_screen(390, 664)
  for spot in [(195.0, 78.0), (250.0, 120.0), (80.0, 120.0), (335.0, 120.0)] {
    for time in [30ms, 90ms, 250ms] {
      scroll_down(tab, 1000.0)
      expect tab.bounding_box(css("canvas")).y < 0.0
      Hand.finger.press(tab, spot, time: time)
      expect scene(tab) == "Night 1, I, 20.0s, Hold to speak"
      outlast_double_press()
      choose_trial(tab, :figs)
    }
  }
}

test "however the page is scrolled, any spot of the picture calls the jury and does nothing else" {
  set_time_limit(240s)
  (width, height) = each((320, 568), (375, 553), (412, 780))
  tab = open_touch_screen(width, height)
  var chance = random.new(width)
  for _ in 0..12 {
    scroll_down(tab, 300.0 * chance.float())
    picture = tab.bounding_box(css("canvas"))
    top = max(picture.y, 0.0)
    x = picture.x + picture.width * chance.float()
    y = top + (picture.y + picture.height - top) * chance.float()
    hand = if chance.below(4) == 0 { Hand.mouse } else { Hand.finger }
    hand.press(tab, (x, y), time: 100ms * chance.below(10))
    expect scene(tab) == "Night 1, I, 20.0s, Hold to speak"
    outlast_double_press()
    choose_trial(tab, :figs)
  }
}

// The ways in which something else can come to be under a press that stays where it is.
type Upheaval = calendar_opens | calendar_closes | phone_turns

test "a press works nothing that has come under it since it went down" {
  set_time_limit(240s)
  (hand, upheaval) = (each(Hand.all), each(Upheaval.all))
  tab = open_touch_screen(375, 553)
  targets: List<Text> = match upheaval {
    :calendar_opens => ["canvas", "#button", ".trial:last-child", ".docket .icon", "h1"]
    :calendar_closes => [".close", "#night-3", "#night-4", "#night-28", ".calendar h2"]
    :phone_turns => ["canvas", ".trial:last-child", ".tonight", ".docket .icon", "h1"]
  }

  for target in targets {
    if upheaval == :calendar_closes { tab.press_in("Night 1", "enter") }
    outlast_double_press()
    hand.go_down(tab, middle(tab, target))
    match upheaval {
      :calendar_opens => tab.press_in("Night 1", "enter")
      :calendar_closes => tab.press("escape")
      :phone_turns => tab.resize(667, 375)
    }

    wait(200ms)
    before = scene(tab)
    hand.let_go(tab)
    expect scene(tab) == before
    tab.resize(375, 553)
    tab.press("escape")
    tab.press_in(trial_button(:figs), "enter")
  }
}

test "a press on the red button takes no step but the one that it showed as the press went down" {
  set_time_limit(240s)
  hand = each(Hand.all)
  tab = open_touch_screen(390, 664)
  win(tab, Trial(1, :figs))
  hand.go_down(tab, middle(tab, "#button"))
  tab.press("space")
  outlast_double_press()
  hand.let_go(tab)
  expect scene(tab) == "Night 1, II, The Plucked Man, 20.0s, Call the jury"

  // This is a short press, just as the verdict comes.
  call_jury(tab)
  tab.key_down("space")
  wait(22.5s)
  expect scene(tab) == "Night 1, II, 0.0s, Hold to speak"
  hand.press(tab, middle(tab, "#button"), time: 500ms)
  expect scene(tab) == "Night 1, II, Guilty, 0.0s, Plead again"
}

test "a mouse and a finger that are down together each work what they went down on" {
  tab = open_touch_screen(1280, 720)
  Hand.mouse.go_down(tab, middle(tab, ".trial:last-child"))
  Hand.finger.go_down(tab, middle(tab, ".docket .icon"))
  Hand.mouse.let_go(tab)
  expect scene(tab) == "Night 1, VII, Being Alive, 20.0s, Call the jury"
  Hand.finger.let_go(tab)
  expect scene(tab) == "Night 1, VII, Being Alive, 20.0s, Call the jury, muted"
}

// Presses a control once the last press is well over, and returns where that was.
fn Hand.press_later(self, tab: BrowserTab, selector: Str) -> Spot {
  outlast_double_press()
  spot = middle(tab, selector)
  @press(tab, spot)
  spot
}

test "on a small phone, a second tap on Close does nothing, unless it's late or elsewhere" {
  set_time_limit(120s)
  (gap, is_on_button, outcome) = each(
    (600ms, false, "Night 1, I, 18.0s, Hold to speak"),
    (1s, false, "Night 1, VII, Being Alive, 20.0s, Call the jury"),
    (300ms, true, "Night 1, I, 17.8s, Hold to speak"),
  )
  tab = open_touch_screen(375, 553)
  begin_speech(tab)
  _ = Hand.finger.press_later(tab, ".tonight")
  close = Hand.finger.press_later(tab, ".close")
  wait(gap)
  Hand.finger.press(tab, if is_on_button { middle(tab, "#button") } else { close }, time: 200ms)
  expect scene(tab) == outcome
}

test "a double click on Close doesn't call the jury or speak, however long it's held" {
  set_time_limit(120s)
  tab = open_court()
  tab.resize(1280, 720)
  for is_pleading in [false, true] {
    if is_pleading { begin_speech(tab) }
    before = scene(tab)
    for time in [100ms, 2s] {
      _ = Hand.mouse.press_later(tab, ".tonight")
      close = Hand.mouse.press_later(tab, ".close")
      wait(100ms)
      Hand.mouse.press(tab, close, time: time)
      expect scene(tab) == before
    }

    outlast_double_press()
  }

  expect scene(tab) == "Night 1, I, 18.0s, Hold to speak"
}

test "a slow double tap on the night's number leaves the calendar open, and the speech as it was" {
  set_time_limit(120s)
  tab = open_touch_screen(390, 664)
  begin_speech(tab)
  spot = Hand.finger.press_later(tab, ".tonight")
  wait(600ms)
  Hand.finger.press(tab, spot)
  expect scene(tab) == "Night 1, I, 18.0s, Hold to speak, Thirty Nights"
  _ = Hand.finger.press_later(tab, ".close")
  expect scene(tab) == "Night 1, I, 18.0s, Hold to speak"
}

test "a slow double tap on a night leaves its first charge up" {
  set_time_limit(120s)
  (width, height) = each((375, 553), (320, 568))
  tab = open_touch_screen(width, height)
  for night in 2..=4 {
    _ = Hand.finger.press_later(tab, ".tonight")
    spot = Hand.finger.press_later(tab, "#night-{night}")
    wait(600ms)
    Hand.finger.press(tab, spot)
    expect scene(tab) == "Night {night}, I, The Sacred Figs, 20.0s, Call the jury"
  }
}

fn away_from(spot: Spot, pixels: F64, angle: F64) -> Spot {
  (spot.0 + pixels * angle.cos(), spot.1 + pixels * angle.sin())
}

// Anywhere else, the focus would give the next Space to some other control.
const focus_at_rest = "main:focus, .night[aria-current=true]:focus"

test "whatever press opens or closes the calendar, a second one soon and near does nothing" {
  set_time_limit(300s)
  (width, height) = each((320, 568), (568, 320), (1280, 720))
  tab = open_touch_screen(width, height)
  var chance = random.new(width)
  for round in 0..8 {
    hand = Hand.all[round % 2]
    if chance.below(2) == 0 { tab.press_in("Start over", "enter") }
    way_out = [".close", ".night[aria-current=true]", "#night-{2 + chance.below(29)}"][round % 3]
    for control in [".tonight", way_out] {
      first = hand.press_later(tab, control)
      (x, y) = away_from(first, 39.0 * chance.float(), 6.3 * chance.float())
      before = scene(tab)
      wait(1ms * (500 + chance.below(250)))
      second = (x.clamp(1.0, F64(width - 1)), y.clamp(1.0, F64(height - 1)))
      hand.press(tab, second, time: 200ms * chance.below(7))
      expect scene(tab) == before and tab.count(css(focus_at_rest)) == 1
    }
  }
}

// In this window the picture is behind the calendar, and shows on each side of it.
test "the picture speaks again just 40 pixels from the press that closed the calendar, or 0.75s on" {
  set_time_limit(240s)
  hand = each(Hand.all)
  tab = open_touch_screen(1280, 720)
  call_jury(tab)
  outside = (150.0, 300.0)
  for (gap, right, down, speaks) in [
    (0ms, 0.0, 0.0, false),
    (740ms, -40.0, 0.0, false),
    (740ms, 28.0, 28.0, false),
    (750ms, 0.0, 0.0, true),
    (0ms, 0.0, 41.0, true),
    (600ms, -29.0, -29.0, true),
  ] {
    _ = hand.press_later(tab, ".tonight")
    hand.press(tab, outside)
    wait(gap)
    hand.go_down(tab, (outside.0 + right, outside.1 + down))
    expect is_pressed(tab) == speaks
    hand.let_go(tab)
  }
}

test "each press that opens or closes the calendar has its own wait, which nothing lengthens" {
  set_time_limit(120s)
  tab = open_touch_screen(1280, 720)
  number = Hand.mouse.press_later(tab, ".tonight")
  wait(300ms)
  Hand.finger.press(tab, middle(tab, ".close"))
  for (gap, is_open) in [(400ms, false), (100ms, true)] {
    wait(gap)
    Hand.mouse.press(tab, number)
    expect tab.count(css("dialog")) == if is_open { 1 } else { 0 }
  }
}

test "a key neither starts the wait nor has to keep it" {
  set_time_limit(120s)
  tab = open_touch_screen(1280, 720)
  call_jury(tab)
  _ = Hand.mouse.press_later(tab, ".tonight")
  _ = Hand.mouse.press_later(tab, ".close")
  speak(tab, 1s)
  expect scene(tab) == "Night 1, I, 19.0s, Hold to speak"

  // This click on the calendar's heading isn't what closes it.
  for key in ["escape", "enter"] {
    tab.press_in("Night 1", "enter")
    heading = Hand.mouse.press_later(tab, ".calendar h2")
    tab.press_in("Close", key)
    Hand.mouse.go_down(tab, heading)
    expect is_pressed(tab)
    Hand.mouse.let_go(tab)
  }
}

test "Start over and Show me work at once on a night that has just been chosen" {
  (control, button) = each(("Start over", "Hold to speak"), ("Show me", "Plead it yourself"))
  tab = open_touch_screen(375, 553)
  _ = Hand.finger.press_later(tab, ".tonight")
  _ = Hand.finger.press_later(tab, "#night-23")
  tab.tap(control)
  expect scene(tab) == "Night 23, I, 20.0s, {button}"
}
