// A press works only what it went down on, whatever comes to be under it.
import random
import test_tabs { BrowserTab, css, wait }
import ./hands { Hand, Spot, middle }
import ./playing {
  call_jury, choose_trial, open_court, open_touch_screen, outlast_double_press, scene, trial_button,
  win,
}
import ./trials { Trial }

with test_tabs

// This waits for the page to come to rest.
fn scroll_down(tab: BrowserTab, pixels: F64) {
  tab.scroll_by(css("canvas"), 0.0, pixels)
  wait(1s)
}

// This puts the charge up again afterward.
fn Hand.call_jury_at(self, tab: BrowserTab, spot: Spot, time: Duration) {
  @press(tab, spot, time: time)
  expect scene(tab) == "Night 1, I, 20.0s, Hold to speak"
  outlast_double_press()
  choose_trial(tab, :figs)
}

test "however the page is scrolled, any spot of the picture calls the jury and does nothing else" {
  set_time_limit(240s)
  (width, height) = each((320, 568), (375, 553), (390, 664), (412, 780))
  tab = open_touch_screen(width, height)

  // In this window, a control comes under each of these spots as the page springs back.
  if width == 390 {
    for spot in [(195.0, 78.0), (250.0, 120.0), (80.0, 120.0), (335.0, 120.0)] {
      for time in [30ms, 90ms, 250ms] {
        scroll_down(tab, 1000.0)
        expect tab.bounding_box(css("canvas")).y < 0.0
        Hand.finger.call_jury_at(tab, spot, time)
      }
    }
  }

  var chance = random.new(width)
  for _ in 0..12 {
    scroll_down(tab, 300.0 * chance.float())
    picture = tab.bounding_box(css("canvas"))
    top = max(picture.y, 0.0)
    x = picture.x + picture.width * chance.float()
    y = top + (picture.y + picture.height - top) * chance.float()
    hand = if chance.below(4) == 0 { Hand.mouse } else { Hand.finger }
    hand.call_jury_at(tab, (x, y), 100ms * chance.below(10))
  }
}

// The ways in which something else can come to be under a press that stays where it is.
type Upheaval = calendar_opens | calendar_closes | phone_turns

test "a press works nothing that has come under it since it went down" {
  set_time_limit(240s)
  (hand, upheaval) = (each(Hand.all), each(Upheaval.all))
  tab = open_touch_screen(375, 553)
  targets: List<Text> = match upheaval {
    :calendar_opens => ["canvas", "#button", ".trial:last-child", ".docket .icon", "h1"]
    :calendar_closes => [".close", "#night-3", "#night-4", "#night-28", ".calendar h2"]
    :phone_turns => ["canvas", ".trial:last-child", ".tonight", ".docket .icon", "h1"]
  }

  for target in targets {
    if upheaval == :calendar_closes { tab.press_in("Night 1", "enter") }
    outlast_double_press()
    hand.go_down(tab, middle(tab, target))
    match upheaval {
      :calendar_opens => tab.press_in("Night 1", "enter")
      :calendar_closes => tab.press("escape")
      :phone_turns => tab.resize(667, 375)
    }

    wait(200ms)
    before = scene(tab)
    hand.let_go(tab)
    expect scene(tab) == before
    tab.resize(375, 553)
    tab.press("escape")
    tab.press_in(trial_button(:figs), "enter")
  }
}

test "a press on the red button takes no step but the one that it showed as the press went down" {
  set_time_limit(240s)
  hand = each(Hand.all)
  tab = open_touch_screen(390, 664)
  win(tab, Trial(1, :figs))
  hand.go_down(tab, middle(tab, "#button"))
  tab.press("space")
  outlast_double_press()
  hand.let_go(tab)
  expect scene(tab) == "Night 1, II, The Plucked Man, 20.0s, Call the jury"

  // This is a short press, just as the verdict comes.
  call_jury(tab)
  tab.key_down("space")
  wait(22.5s)
  expect scene(tab) == "Night 1, II, 0.0s, Hold to speak"
  hand.press(tab, middle(tab, "#button"), time: 500ms)
  expect scene(tab) == "Night 1, II, Guilty, 0.0s, Plead again"
}

test "letting go of the mouse after the verdict doesn't dismiss it" {
  set_time_limit(120s)
  tab = open_court()
  call_jury(tab)
  Hand.mouse.press(tab, middle(tab, "#button"), time: 24s)
  expect tab.texts(css("h2")) == ["Guilty"]
}

test "a mouse and a finger that are down together each work what they went down on" {
  tab = open_touch_screen(1280, 720)
  Hand.mouse.go_down(tab, middle(tab, ".trial:last-child"))
  Hand.finger.go_down(tab, middle(tab, ".docket .icon"))
  Hand.mouse.let_go(tab)
  expect scene(tab) == "Night 1, VII, Being Alive, 20.0s, Call the jury"
  Hand.finger.let_go(tab)
  expect scene(tab) == "Night 1, VII, Being Alive, 20.0s, Call the jury, muted"
}
